// Wipes, irises and ink-bleed dissolves between illustrated scenes, made from gray masks.
//
// Make a Picture for each scene and a Mask for each kind of change, and give them to a Player.
// Import every name from this module. The modules in src/ can't be imported, even those that
// `stet doc` shows with an import line.

pub module

import ./src/edge
import ./src/history
import ./src/mask
import ./src/picture
import ./src/player
import ./src/transition

pub type Picture = picture.Picture
pub type Extent = picture.Extent
pub type Side = picture.Side
pub type Color = picture.Color
pub type Problem = picture.Problem

pub type Mask = mask.Mask
pub type Degrees = mask.Degrees
pub type Count = mask.Count
pub type Coordinate = mask.Coordinate

pub type Transition = transition.Transition
pub type Style = edge.Style
pub type Tint = edge.Tint
pub type Fraction = edge.Fraction

pub type Player = player.Player
pub type Limit = history.Limit
pub type Span = history.Span
