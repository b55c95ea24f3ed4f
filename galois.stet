// Repair codes, and the binary field arithmetic that they need.
//
// Build a Field from a polynomial, and multiply buffers in it with a Multiplier. A Code works out
// parity shards from data shards, and checks and updates them. A RepairPlan rebuilds lost shards
// from those that survive. A Conversion moves data and codes to another field of the same size.

pub module

// Every index, shift and sum has to be proved safe, so only a `panic` that is written out can run.
must only panic explicitly

import ./core/bit_matrix
import ./core/code
import ./core/conversion
import ./core/field
import ./core/method
import ./core/modulus
import ./core/multiplier
import ./core/repair
import ./core/symbols

pub type Field = field.Field
pub type PolynomialError = field.PolynomialError
pub type Width = modulus.Width
pub type SymbolSize = symbols.SymbolSize

pub type Multiplier = multiplier.Multiplier
pub type Method = method.Method
pub type MethodError = multiplier.MethodError
pub type BufferError = symbols.BufferError

pub type Conversion = conversion.Conversion
pub type BitMatrix = bit_matrix.BitMatrix
pub type WidthsDiffer = conversion.WidthsDiffer
pub type BaseError = conversion.BaseError

pub type Code = code.Code
pub type CodeError = code.CodeError
pub type StripeError = code.StripeError
pub type RepairPlan = repair.RepairPlan
pub type PlanError = repair.PlanError
