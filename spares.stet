// Chooses which components to duplicate, and with which models, so that a nested system is most
// likely to work within limits on cost and weight.

pub module

import ./parts
import ./reliability
import ./systems

pub type Amount = parts.Amount
pub type Chance = parts.Chance
pub type Model = parts.Model
pub type Part = parts.Part
pub type System = systems.System
pub type Problem = systems.Problem
pub type Reliability = reliability.Reliability
