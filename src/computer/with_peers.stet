// A computer's talk with its peers: statuses, and a repair's questions and answers.
part of computer

// Peers are seldom at the same command, so each vouches for its last few checkpoints.
const recent_checkpoints = 4

// Returns the reply, if there is one.
pub fn Computer.receive(edit self, letter: Letter) -> Letter? {
  // No letter can speak for the ground, or for this computer.
  claim @issued == old @issued and @agreed[@id] == (old @agreed)[@id]
  claim @commands() == (old self).commands() and @results == old @results

  // Only an answer during a check can touch the memory.
  claim (old @phase is :checking(_) and letter.message is :answer(_))
    or identical(@memory, old @memory)

  // The other rules, which rules.stet spells out.
  claim @has_only_mended(old @memory)
  claim @files_vouchers_under_sender(old self, letter)
  claim @stays_safe_despite(old self, letter)

  // Only other proofs need these.
  claim @is_accounted_after_letter(old self, letter)
  claim if result is some(reply) { reply.message is :answer(_) }

  if @phase is :booting(_) or letter.from == @id { return none }
  match letter.message {
    :status(status) => @hear_status(letter.from, status)
    :question(question) => {
      return Letter {
        from: @id,
        to: letter.from,
        message: :answer(try repair.answer(@memory, question)),
      }
    }
    :answer(answer) => if edit @phase is :checking(job) { job.accept(edit @memory, answer, :peer) }
  }

  none
}

fn Computer.hear_status(edit self, peer: Id, status: Status) {
  // A status from before the peer's last recovery may vouch for what it no longer holds.
  if status.recoveries < @rotation.finished[peer] { return }

  // Only a recovery takes a peer back to an older checkpoint.
  has_recovered = status.recoveries > @rotation.finished[peer]
  @agreed[peer] = if has_recovered { status.agreed } else { max(@agreed[peer], status.agreed) }
  @rotation.hear(peer, status.recoveries)
  @vouchers.hear(peer, status.vouches_for)
}

// What to tell the peers at a heartbeat. A repair's open questions go to one peer after another,
// which gets past both a lost letter and a peer whose own copy is bad.
pub fn Computer.letters(self, heartbeat: Size) -> List<Letter> {
  // A recovering computer vouches for nothing.
  claim every letter in result {
    if letter.message is :status(status) and @phase is not :working {
      status.vouches_for.is_empty()
    }
  }

  // It tells its true count of recoveries, on which the rotation depends.
  claim every letter in result {
    if letter.message is :status(status) { status.recoveries == @rotation.finished[@id] }
  }

  // A sound one vouches only for right checkpoints.
  claim every letter in result {
    letter.from == @id and (not @is_sound() or letter.is_right(@page_count(), @memory.history))
  }

  if @phase is :booting(_) { return [] }
  status = Status {
    recoveries: @recoveries(),
    agreed: @agreed[@id],
    vouches_for: if @is_recovering() { [] } else { @vouches_for() },
  }

  var letters =
    List.filled_by(crew.size - 1, n => Letter { from: @id, to: @peer(n), message: :status(status) })
  if @phase is :checking(job) {
    for question in job.questions() {
      letters.push(Letter { from: @id, to: @peer(heartbeat), message: :question(question) })
    }
  }

  letters
}

// Call this after each heartbeat. The wait for a page begins with the first letter that asks for
// it.
pub fn Computer.note_questions(edit self, now: Int) {
  claim identical(self, Computer { ..old self, phase: @phase })
  claim if old @phase is :checking(before) and @phase is :checking(job) {
    job.is_idle() == before.is_idle()
  }

  if edit @phase is :checking(job) { job.note_questions(now) }
}

// Counts round the other computers.
fn Computer.peer(self, n: Size) -> Id { (@id + 1 + n % (crew.size - 1)) % crew.size }

// Includes everyone's last agreed checkpoint, so that there's one to recover to when the newer ones
// all differ. A checkpoint waits for the ground to settle its commands, since a recovery replays
// only the later ones, and could otherwise leave a command without the votes that it needs.
fn Computer.vouches_for(self) -> List<Checkpoint> {
  claim if @is_sound() {
    every checkpoint in result { checkpoint.is_right(@page_count(), @memory.history) }
  }

  var sequences = @memory.recent_sequences(recent_checkpoints, @settled)
  for sequence in @agreed {
    if sequence <= @settled { sequences.push_unique(sequence) }
  }

  sequences.filter_map(sequence => @checkpoint_at(sequence))
}
