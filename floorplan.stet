// Grows grid floor plans from a wish list of rooms and connections.

pub module

import ./src/geometry
import ./src/outline

pub type Point = geometry.Point
pub type Rect = geometry.Rect
pub type Direction = geometry.Direction

pub type Outline = outline.Outline
pub type OutlineError = outline.OutlineError
