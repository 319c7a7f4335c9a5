// What a single game and a street have in common: the player types a line, and gets a reply.
pub trait Conversation {
  is_over(self) -> Bool
  reply(edit self, line: Str) -> Text
}

// A blank line gets no reply, and changes nothing.
pub fn Conversation.hear(edit self, line: Str) -> Text? {
  if line.is_blank() { none } else { @reply(line) }
}
