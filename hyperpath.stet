// Finds the best way to wait in a network of services that are known only by their frequencies.
//
// The calls and their claims are in this module's parts, which turn a caller's names and ids into a
// graph and back. core/ does the calculations on that graph.

pub module

// This covers the modules in core/ too, so no index or division there can surprise a caller.
must only panic explicitly

part network, lines, strategy, loads, trips, whole_travelers
part proofs/loads, proofs/whole_travelers

import big { Nat }
import ./core/algebra
import ./core/assignment
import ./core/balance { value_at }
import ./core/conservation
import ./core/flow { Flow }
import ./core/fraction
import ./core/graph { Edge, EdgePosition, Graph, Mode }
import ./core/line { Line, has_no_repeats }
import ./core/meaning
import ./core/plan { Plan }
import ./core/ratio { whole }
import ./core/rounding
import ./core/search
import ./core/tally
import ./core/trip { Trip, served, served_from }
import ./core/usage { Usage }

// Times, chances and numbers of travelers are all exact fractions.
pub type Fraction = fraction.Fraction

// A Fraction's `value()`, for claims.
pub type Ratio = ratio.Ratio
