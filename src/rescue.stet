// How the ground supplies a page that a recovering computer can't get from its peers.
import ./archive { Archive }
import ./crew { Id }
import ./ideal
import ./pages { Command, Page, PageCount }

// Asks for pages as they were at a checkpoint.
pub data Request { sequence: Int, page_numbers: List<Size> }

pub data Upload { to: Id, page_number: Size, page: Page }

// The ground's side. Only one computer recovers at a time, so it keeps only one request.
pub type Rescuer {
  pub readonly upload_every: Int,  // the fewest ticks between two uploads
  pub readonly archive: Archive,
  pub readonly asker: Id = 0,
  pub readonly sequence: Int = 0,
  pub readonly requested: List<Size> = [],  // less those that have been uploaded since
  last_upload: Size? = none,
  pub readonly upload_ticks: ProofOnly<List<Size>> = proof_only([]),  // of every upload so far
}
  claim @last_upload == @upload_ticks.last() and @upload_every >= 1
  claim every number in @requested { number < @archive.pages.size }

  // No two uploads are closer than `upload_every`.
  claim every later in 0..@upload_ticks.size {
    every earlier in 0..later {
      @upload_ticks[later] - @upload_ticks[earlier] >= @upload_every
    }
  }

  claim every method {
    @upload_every == old @upload_every and @archive.pages.size == old @archive.pages.size
  }

pub fn Rescuer.new(page_count: PageCount, upload_every: Int) -> Rescuer {
  require upload_every >= 1

  Rescuer { upload_every, archive: Archive.new(page_count) }
}

// A request takes the place of the last one. A computer that sends none has withdrawn its own.
pub fn Rescuer.hear(edit self, from: Id, request: Request?) {
  claim identical(@archive, old @archive) and @upload_ticks == old @upload_ticks
  claim if request is some(asked) {
    @asker == from and @sequence == asked.sequence and every number: Size {
      @requested.has(number) == (asked.page_numbers.has(number) and number < @archive.pages.size)
    }
  } else if from == old @asker {
    @requested.is_empty()
  } else {
    identical(self, old self)
  }

  if request is some(asked) {
    @asker = from
    @sequence = asked.sequence
    @requested = asked.page_numbers.filter(number => number < @archive.pages.size)
  } else if from == @asker {
    @requested.clear()
  }
}

// The page to send at this tick, if there is one.
pub fn Rescuer.upload(edit self, now: Size, commands: [Command]) -> Upload? {
  proved require @archive.history.is_prefix_of(commands)
  claim @archive.history.is_prefix_of(commands)
  claim @asker == old @asker and @sequence == old @sequence

  // A requested page waits for nothing but the gap since the last upload.
  claim (result is not none)
    == (not (old @requested).is_empty()
      and 0 <= @sequence <= commands.size
      and every tick in old @upload_ticks { now - tick >= @upload_every })

  // It's the lowest-numbered, as it was at the checkpoint, and isn't sent again unless asked for.
  claim if result is some(upload) {
    upload.to == @asker
      and (old @requested).has(upload.page_number)
      and (every number in old @requested { upload.page_number <= number })
      and ideal.is_page(@archive.pages.size, commands, @sequence, upload.page_number, upload.page)
      and @upload_ticks == old @upload_ticks + [now]
      and every number: Size {
        @requested.has(number) == ((old @requested).has(number) and number != upload.page_number)
      }
  } else {
    identical(self, old self)
  }

  if @last_upload is some(last) and now - last < @upload_every { return none }
  if not (0 <= @sequence <= commands.size) { return none }
  page_number = try @requested.min()
  @requested.retain(number => number != page_number)
  @archive.wind_to(@sequence, commands)
  @last_upload = now
  @upload_ticks = proof_only(@upload_ticks + [now])
  Upload { to: @asker, page_number, page: @archive.pages[page_number] }
}
