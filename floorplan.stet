// Grows grid floor plans from a wish list of rooms and connections.

pub module

import ./src/geometry
import ./src/outline
import ./src/wishes

pub type Point = geometry.Point
pub type Rect = geometry.Rect
pub type Direction = geometry.Direction

pub type Outline = outline.Outline
pub type OutlineError = outline.OutlineError

pub type Wishes = wishes.Wishes
pub type RoomKind = wishes.RoomKind
pub type Span = wishes.Span
pub type Connection = wishes.Connection
pub type WishError = wishes.WishError
