// Shows that the pieces of a report's parts are the file that it means.
part of rebuild

spec fn Inputs.texts(self) -> Texts { Texts.of(@old_lines.source, @report_file) }

spec fn Heading.start(self) -> Cut { Cut { report_at: @size, old_line: 0, new_line: 0 } }

// Whether the parts that were taken make these bytes.
spec fn Inputs.lead(self, made: [u8]) -> Bool {
  @texts().lead(@heading.start(), made, @cutter.taken)
}

// Whether they're all of the report, and these bytes are what that makes.
spec fn Inputs.only_lead_to(self, made: [u8]) -> Bool {
  (texts, end) = (@texts(), @cutter.taken)
  not texts.are_known
    or (format.made_by(texts.before, texts.from(end.report_at), end.progress()) == some([])
      and format.made_by(texts.before, texts.from(@heading.size), format.Progress {}) == some(made))
}

proof fn Inputs.lead_through(self, all: [Part], pieces: [List<u8>]) {
  spec start = @heading.start()

  require are_chained(all, start, @cutter.taken), @texts().make(all, pieces)

  claim @lead(concatenated(pieces))

  parts.lead_through(@texts(), start, [], start, all, pieces, @cutter.taken)
}

proof fn Inputs.lead_to_end(self, made: [u8]) {
  spec (texts, end) = (@texts(), @cutter.taken)
  spec hunks = texts.from(@heading.size)

  require texts.are_known, @lead(made)
  require format.made_by(texts.before, texts.from(end.report_at), end.progress()) == some([])

  claim format.made_by(texts.before, hunks, format.Progress {}) == some(made)
}

spec fn Checked.is_remade(self, k: Int, piece: [u8]) -> Bool {
  @parts.get(k) is some(part)
    and @hashes.get(k) == xxh.xxh64_spec(piece, 0)
    and @inputs.texts().lead(part.start, piece, part.end)
}

proof fn Checked.is_same_if_made(self, pieces: [List<u8>]) {
  require pieces.size == @parts.size, every k, piece in pieces { @is_remade(k, piece) }
  claim @is_same_as(pieces)

  @inputs.lead_through(@parts, pieces)
}
