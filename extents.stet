// Lets several senders place blocks in a relay's memory without asking each time.

pub module

import ./layout

pub type UnitCount = layout.UnitCount

pub type UnitSize = layout.UnitSize

pub type ExtentCount = layout.ExtentCount

pub type Layout = layout.Layout
