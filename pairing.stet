// A table of waiting deliveries that finds two orders one rider can carry together.

pub module

import ./routes

pub type Point = routes.Point
pub type Order = routes.Order
pub type Pairing = routes.Pairing
pub type Unloading = routes.Unloading
pub type Stop = routes.Stop
pub type Action = routes.Action
