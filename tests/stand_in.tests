// An order as the stand-in version saved it, through a StandIn. Its lists have other bytes.

import pairing
import ./pre_times

pub data Order { parts: pre_times.Order }

pub Order is StandIn {
  fn stand_in(self) -> pre_times.Order { @parts }
  fn from_stand_in(take parts: pre_times.Order) -> Order? { Order { parts } }
}

pub fn order(new: pairing.Order) -> Order { Order { parts: pre_times.order(new) } }
