// The reasons for refusing a change to a quote, and how a client is told each one.
import error

pub table Reason           | status: u16 | message: Literal {
  repeated_line            | 400         | "the line is listed twice"
  disorderly_breaks        | 400         | "each break needs a larger quantity than the last, and no higher price"
  unknown_main_item        | 400         | "an accessory has to be listed after the line that it requires"
  requires_rival           | 400         | "the line needs one of its own alternatives, so it could never be ordered"
  mixed_group              | 400         | "a group's alternatives have to be all optional, or none of them"
  left_group               | 409         | "a line has to stay in the group that an earlier revision put it in"
  both_ordered             | 409         | "two lines that have both been ordered can't become alternatives"
  excluded                 | 409         | "another alternative from the line's group has been chosen"
  stale_revision           | 409         | "that isn't the quote's current revision"
  below_ordered            | 409         | "more than that quantity has been ordered already"
  too_many_lines           | 409         | "the quote's revisions have listed too many different lines"
  unknown_line             | 409         | "the current revision has no such line"
  over_quantity            | 409         | "that's more than is left of the line"
  needs_main_item          | 409         | "the line's main item has to be ordered first, or along with it"
  acceptance_waiting       | 409         | "an acceptance of this quote is waiting for a manager"
  cancellation_waiting     | 409         | "a cancellation on this quote is waiting for a decision"
  needs_manager            | 403         | "only a manager may approve this cancellation"
  acceptance_not_waiting   | 409         | "the acceptance isn't waiting"
  cancellation_not_waiting | 409         | "the cancellation isn't waiting"
  over_ordered             | 409         | "that's more than stands ordered of the line"
  has_accessories          | 409         | "units that need this main item would stay ordered without it"
  closed                   | 409         | "the quote has been closed"
  expired                  | 409         | "the quote has expired, and needs a new revision"
}

// The code that a client is sent. It's the reason's name, but for two reasons that share one.
pub fn Reason.code(self) -> error.Sentence {
  if self is :acceptance_not_waiting | :cancellation_not_waiting { "not_waiting" } else { "{self}" }
}

// `line` is the key of the line that's at fault, if one is.
pub data Refusal { reason: Reason, line: Text? = none }

pub fn Refusal.to_error(self) -> error.Error {
  refused = error.new(@reason.status, "{@reason.message}", code: @reason.code())
  if @line is some(key) { error.with_field(refused, "lines.{key}") } else { refused }
}
