import ./helpers { stream_of }
import ./screen { Screen }

// The claims would hold if there were no shortcuts at all.
test "the usual orders all have shortcuts" {
  stream = stream_of([
    :write("ab".bytes),
    :set_attribute(3),
    :repeat(64, '-'),
    :jump_forward(127),
    :set_attribute(200),
    :erase(17),
    :jump_back(5),
  ])

  var shown = Screen.new(3, 80), ahead = Shortcuts.new()
  var so_far: ProofOnly<Effect> = proof_only(effect.at_start(shown))
  pen = shown.edit_grids((edit characters, edit attributes) => {
    start = Pen { offset: 0, cursor: 0, attribute: 0, leaves_cursor: false, has_block: false }
    ahead.follow(stream, edit characters, edit attributes, none, start, edit so_far)
  })

  expect pen == Pen {
    offset: stream.size,
    cursor: 205,
    attribute: 200,
    leaves_cursor: false,
    has_block: false,
  }
}
