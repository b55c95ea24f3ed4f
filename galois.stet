// Binary field arithmetic for repair codes.

pub module

import ./core/field
import ./core/modulus

pub type Field = field.Field
pub type PolynomialError = field.PolynomialError
pub type Width = modulus.Width
