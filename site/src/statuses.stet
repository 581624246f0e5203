// How each standing is named and colored, on a member's card and in the list of members.
import ../../src/overview { Status }
import ../../src/standing { Standing }

pub table of(standing: Standing) -> Status {
  :good(_)          => :good
  :owes(_)          => :owes
  :makeup_booked(_) => :makeup_booked
  :suspended(_)     => :suspended
}

pub table label(status: Status) -> Str {
  :good          => "In good standing"
  :owes          => "Owes a makeup"
  :makeup_booked => "Makeup booked"
  :suspended     => "Suspended"
  :left          => "Has left"
}

pub table tint(status: Status) -> Literal {
  :good          => "success-tint"
  :owes          => "warning-tint"
  :makeup_booked => "primary-tint"
  :suspended     => "danger-tint"
  :left          => "gray-tint"
}
