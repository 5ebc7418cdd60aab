// A file system in which one name holds variants for different languages, scripts and screens.

pub module

import ./src/context
import ./src/label

pub type Label = label.Label
pub type BadLabel = label.BadLabel
pub type Pixels = label.Pixels
pub type Context = context.Context
