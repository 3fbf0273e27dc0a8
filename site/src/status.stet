// The line that describes each move, which screen readers read out.

var message =
  "Move with the arrow keys. Press W to visit a warning, Space to walk the route, or ? for help."

var count = 0

pub fn say(text: Str) {
  @message = text
  @count += 1
}

// The key makes a new element each time, so that the same words twice are read out twice.
pub view StatusLine() {
  <p class="narration" role="status"><span key={@count}>{@message}</span></p>
}
