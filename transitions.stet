// Wipes, irises and ink-bleed dissolves between illustrated scenes, made from gray masks.

pub module

import ./src/mask
import ./src/picture

pub type Side = picture.Side

pub type Extent = picture.Extent
pub type Color = picture.Color
pub type Picture = picture.Picture
pub type Problem = picture.Problem
pub type Mask = mask.Mask
