// Wipes, irises and ink-bleed dissolves between illustrated scenes, made from gray masks.

pub module

import ./src/edge
import ./src/history
import ./src/mask
import ./src/picture
import ./src/player
import ./src/transition

// A wrapper for Python can only pass on plain data that's declared in a `pub module`, even if it
// has an alias here. So those modules say that too, though only this one can be imported. Moving a
// type to another module would make a game that saves it run `stet accept` again.
pub type Picture = picture.Picture
pub type Extent = picture.Extent
pub type Side = picture.Side
pub type Color = picture.Color
pub type Problem = picture.Problem

pub type Mask = mask.Mask
pub type Degrees = mask.Degrees
pub type Count = mask.Count
pub type Coordinate = mask.Coordinate

pub type Transition = transition.Transition
pub type Style = edge.Style
pub type Tint = edge.Tint
pub type Fraction = edge.Fraction

pub type Player = player.Player
pub type Limit = history.Limit
pub type Span = history.Span
