// Finds the family trees that explain a set of variants with the fewest changes.

pub module

import ./core/history
import ./core/traits
import ./core/tree

pub const max_cost = traits.max_cost

// What to search. core/traits.stet describes these.
pub type Cost = traits.Cost
pub type Trait = traits.Trait
pub type Price = traits.Price
pub type Item = traits.Item

// Why an input was refused.
pub type InputError = traits.InputError
pub type TraitValue = traits.TraitValue
pub type TraitPair = traits.TraitPair
pub type ValueCount = traits.ValueCount

// What's found. core/tree.stet and core/history.stet describe these.
pub type Tree = tree.Tree
pub type History = history.History
pub type Change = history.Change
pub type Estimate = history.Estimate
