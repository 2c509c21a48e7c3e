// The verdicts that a diagnosis gives. They all come from whole counts, so the order of the members
// or of the cases can't change one.
import ./evidence { Finding, Interval }
import ./policy { Frequency, Policy }

// Whether the forecasts are higher or lower than what's observed. For an event it's about the
// probabilities, so `too_low` means that the event is forecast too seldom.
pub type Bias = too_low | unbiased | too_high | unclear

// An overconfident ensemble's members agree with each other more than they do with the weather.
pub type Confidence = overconfident | about_right | underconfident | unclear

// A part is `unclear` if the cases can neither show a fault nor rule one out.
pub data Diagnosis { bias: Bias, confidence: Confidence }

// The finding is about how often the observation is in the upper half, or how often an event
// happens.
pub table bias_from(finding: Finding) -> Bias {
  :under   => :too_high
  :within  => :unbiased
  :over    => :too_low
  :unclear => :unclear
}

// `lower` and `upper` say how many observations were in each half of the members. The interval
// alone decides, since it only needs a test against chance where the hits or the misses are rare.
pub fn bias_of_halves(lower: F64, upper: F64, policy: Policy) -> Bias {
  tolerated = Interval { low: 0.5 - policy.bias_tolerance, high: 0.5 + policy.bias_tolerance }
  bias_from(policy.share(Frequency { hits: upper, misses: lower, chance: 0.5 }).against(tolerated))
}
