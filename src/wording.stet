// Puts what's wrong with a diagram, or with a change to it, into words.
import ./diagram { Clash, Refusal }
import ./neighbors { name }

pub fn refusal(reason: Refusal) -> Text {
  match reason {
    :makes_loop => "That would make a loop, and the plumbing has none."
    :is_full(:shower(shower)) =>
      "{name(shower)} has a pipe already. To take it out: cut {name(shower)}"
    :is_full(:junction(junction)) =>
      "Junction {junction} has three pipes already. A branch has to leave one of those."
    :too_many_junctions(most) => "This building has only {most.with_noun("junction", "junctions")}, of three pipes each. That would be one more."
    :no_such_pipe(a, b) => "There's no pipe from {a.label()} to {b.label()}."
    :has_no_pipe(shower) => "{name(shower)} has no pipe."
    :not_joined(a, b) => "Your diagram has no path from {a.label()} to {b.label()} yet."
    :past_the_end(length) => "That's not on the path, which has a length of {length}."
  }
}

pub fn clash(found: Clash) -> Text {
  Clash { heard, drawn } = found
  "Your diagram makes it {drawn} from {name(heard.a)} to {name(heard.b)}, but you heard {heard.beats}."
}
