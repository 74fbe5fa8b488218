// Works out where each reference leads, under the <base> of its page and of any frames around it.
import ./references { Location, Reference }

// A file, or the srcdoc of a frame in one, with the URLs in it. Every offset is in the file.
// - `at` is where it begins.
// - `base` is its first <base>, as a browser ignores any others.
// - `references` are in order, and don't include those in its `frames`.
pub data Referrer {
  at: Size = 0,
  base: Base? = none,
  references: List<Reference> = [],
  frames: List<Referrer> = [],
}

pub data Base { url: List<u8>, at: Size }

// A frame is kept only if this is true of it.
pub fn Referrer.has_references(self) -> Bool {
  not @references.is_empty() or not @frames.is_empty()
}

// For a srcdoc, whose offsets are found in its decoded text. `offsets` has each byte's in the file.
pub fn Referrer.move(edit self, offsets: [Size]) {
  @at = offsets[@at]
  if edit @base is some(base) { base.at = offsets[base.at] }
  for edit reference in @references { reference = reference.moved(at => offsets[at]) }
  for edit frame in @frames { frame.move(offsets) }
}

// A reference that stays on the site, and the path that it leads to. It's too early if it comes
// before a <base>, and leads somewhere else for a browser that hasn't reached that yet.
pub data Target { reference: Reference, path: Text, is_too_early: Bool }

// Returns the targets of the file at `path`, and those of its frames, in order.
pub fn Referrer.targets_from(self, path: Str) -> List<Target> {
  here = Location.local(path)
  var targets = @targets_inside(Start { meant: here, known: here })
  if not @frames.is_empty() { targets.sort_by_int(target => target.reference.at) }
  targets
}

// Where a relative URL starts from. The author means it to start from all of its bases, wherever
// they're written, but a browser knows only those that it has passed.
data Start { meant: Location, known: Location }

fn Referrer.targets_inside(self, outer: Start) -> List<Target> {
  (before, after) = outer.around(@base)
  base_at = @base?.at else 0
  var targets = @references.filter_map(reference => {
    if reference.at < base_at { before.target_of(reference) } else { after.target_of(reference) }
  })

  for frame in @frames {
    targets.append(frame.targets_inside(if frame.at < base_at { before } else { after }))
  }

  targets
}

// Returns the start for what comes before a base, and the one for what comes after it.
fn Start.around(self, base: Base?) -> (Start, Start) {
  some(Base { url, .. }) = base else return (self, self)
  meant = @meant.with_base(url)
  (Start { meant, known: @known }, Start { meant, known: @known.with_base(url) })
}

fn Start.target_of(self, reference: Reference) -> Target? {
  if reference.has_no_path() { return none }

  :local(path) = @meant.follow(reference.url) else return none
  is_too_early = @known != @meant and @known.follow(reference.url) != :local(path)
  Target { reference, path, is_too_early }
}
