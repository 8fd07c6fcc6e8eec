// Finds the best way to wait in a network of services that are known only by their frequencies.

pub module

import ./core/fraction

// Times, chances and numbers of travelers are all exact fractions.
pub type Fraction = fraction.Fraction
