//! What the tests share. Each file takes this as a `pub mod`, since none uses all of it.
pub mod checker;
pub mod formulas;
pub mod generators;
pub mod theme;
