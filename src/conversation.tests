// Types each line, and returns the last reply.
pub fn say(edit game: any Conversation, lines: [Text]) -> Text {
  var last = ""
  for line in lines { last = game.reply(line) }
  last
}
