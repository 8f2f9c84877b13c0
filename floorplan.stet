// Grows grid floor plans from a wish list of rooms and connections.

pub module

import random { Rng }
import ./src/attempts
import ./src/drawing
import ./src/entrances
import ./src/geometry
import ./src/grid
import ./src/outcome
import ./src/outline
import ./src/plan
import ./src/steps
import ./src/wishes

pub type Point = geometry.Point
pub type Rect = geometry.Rect
pub type Direction = geometry.Direction

pub type Outline = outline.Outline
pub type OutlineError = outline.OutlineError

pub type Wishes = wishes.Wishes
pub type RoomKind = wishes.RoomKind
pub type Span = wishes.Span
pub type Connection = wishes.Connection
pub type Options = wishes.Options
pub type Percent = wishes.Percent
pub type Attempts = wishes.Attempts
pub type WishError = wishes.WishError

pub type Outcome = outcome.Outcome
pub type Missed = outcome.Missed
pub type Plan = plan.Plan
pub type Cell = grid.Cell
pub type Room = plan.Room
pub type Door = plan.Door
pub type Link = plan.Link
pub type Exit = plan.Exit
pub type Steps = steps.Steps

// Grows a plan within the outline, and returns it with the wishes that didn't fit. Call it again
// with the same generator for another plan.
pub fn grow(
  wish_list: Wishes,
  within: Outline,
  edit rng: Rng,
  options: Options = Options {},
) -> Outcome fails WishError uses nothing {
  claim succeeds == wish_list.makes_sense()
  claim if succeeds {
    result.plan.keeps_to(within)
      and result.plan.has_only_rooms_of(wish_list)
      and result.plan.keeps_dead_ends_of(wish_list)
      and result.plan.has_no_corridor_over(options.max_corridor_length)
      and result.plan.is_entered_as_allowed(within)
      and entrances.begins_with_first_fit(result.plan, wish_list, within)
      and entrances.begins_in_largest_piece(result.plan, wish_list, within)
      and result.plan.has_only_exits_of(wish_list)
      and result.plan.has_exits_to_open_air(within)
  }

  claim if succeeds {
    result.accounts_for_rooms(wish_list)
      and result.accounts_for_connections(wish_list)
      and result.accounts_for_exits(wish_list)
      and result.accounts_for_walks(wish_list)
  }

  attempts.best(wish_list, within, edit rng, options)
}

// Counts the steps from every cell to the nearest way out. That visits the whole plan, so call it
// once, and ask the result about each cell or room.
pub fn steps_out(floor_plan: Plan) -> Steps {
  claim result.are_those_of(floor_plan)

  steps.measure(floor_plan)
}

// Draws a plan as text, with a line for each row. '#' is a wall, '+' a door, ':' a corridor, 'E'
// the entrance, 'X' an exit, '=' an approach or an exit's path, and '.' unused ground. A room's
// floor is blank, apart from its name.
pub fn draw(floor_plan: Plan) -> Text { drawing.draw(floor_plan) }
