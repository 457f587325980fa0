// An order as one version of the package saved it, through a stand-in. Its lists have other bytes.

import pairing
import ./before

pub data Order { parts: before.Order }

pub Order is StandIn {
  fn stand_in(self) -> before.Order { @parts }
  fn from_stand_in(take parts: before.Order) -> Order? { Order { parts } }
}

pub fn order(new: pairing.Order) -> Order { Order { parts: before.order(new) } }
