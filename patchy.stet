// Adaptive cluster sampling, which estimates the total of something rare and patchy.

pub module

import ./src/layout

pub type Unit = layout.Unit
pub type Layout = layout.Layout
pub type Contact = layout.Contact
pub type LayoutError = layout.LayoutError
