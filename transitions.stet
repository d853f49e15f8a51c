// Wipes, irises and ink-bleed dissolves between illustrated scenes, made from gray masks.

pub module

import ./src/edge
import ./src/mask
import ./src/picture
import ./src/transition

pub type Side = picture.Side
pub type Extent = picture.Extent
pub type Color = picture.Color
pub type Picture = picture.Picture
pub type Problem = picture.Problem
pub type Mask = mask.Mask
pub type Fraction = edge.Fraction
pub type Style = edge.Style
pub type Tint = edge.Tint
pub type Transition = transition.Transition
