// Learns a person's preferred setting for each condition from their manual corrections, by bending
// a default curve near each one while keeping it in order.

pub module

must only panic explicitly

import ./src/curve

pub type Curve = curve.Curve
pub type CurveError = curve.CurveError
pub type Limits = curve.Limits
pub type Point = curve.Point
pub type Setting = curve.Setting
