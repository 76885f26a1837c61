// Keeps the reader out of unwritten space that's behind the writers. A recorder may seek past it or
// fill it with zeros, and record there later by mmap or pwrite.
//
// Such a blank looks just like a silence. So it only counts as data once the recorder has gone on
// beyond it and left it as it was, and never if the file has holes.
import file_details
import io
import ./probe { header_size, is_blank, is_zero, suspicious_zeros }

// There may be gigabytes of new data at a sample, so it's only looked at in spots.
const min_stride = 32 << 10
const max_spots = 1024

// How far the recorder has to go on to show that a blank is a silence.
const min_sequel = 1 << 20

// A write that's under way can hide a hole from a sample, since the disk allocates space before the
// bytes show. So the samples that find no holes have to outnumber the others by this many.
const min_lead = 5

// A stretch of the file in which a blank was found.
data Doubt {
  blank: Size,
  end: Size,
  // Where the slowest writer was then, and how far the data has to get to settle it.
  position: Size,
  settled_at: Int,
  // How many more samples have found no holes than have found some, since then.
  lead: Int = 0,
}

pub type Blanks {
  // The bytes before this offset may count as data.
  passed: Size = 0,
  doubt: Doubt? = none,
}
  claim @doubt is not some(doubt) or doubt.settled_at >= doubt.position + (1 << 20)

pub fn Blanks.new() -> Blanks { Blanks {} }

// Returns how much is data of the bytes before `end`, which the writers have been through. The
// slowest is at `position`. Once the recording is finished, it needn't go on to settle a doubt.
pub fn Blanks.screen(
  edit self,
  file: io.File,
  end: Size,
  position: Size,
  is_finished: Bool,
) -> Size {
  claim if succeeds { result == min(@passed, end) }

  // A doubt is either new, or the same one with another lead.
  claim if succeeds and @doubt is some(now) {
    now.position == position
      or ((old @doubt) is some(was) and now == Doubt { ..was, lead: now.lead })
  }

  // Data with no zeros in it is let through at once, unless there's a doubt already.
  claim every contents: List<u8> {
    if succeeds and io.holds(file.name, contents) and (old @doubt) is none {
      if end <= contents.size and contents.all(byte => byte != 0) { result == end }
    }
  }

  // It only stops short of `end` just after a byte that isn't zero.
  claim every contents: List<u8> {
    if succeeds and io.holds(file.name, contents) and 0 < result < end {
      result <= contents.size and contents[result - 1] != 0
    }
  }

  // While the recording is unfinished, and the data hasn't got beyond where the writers were, no
  // long run of zeros is newly let through.
  claim every contents: List<u8> {
    if succeeds
        and io.holds(file.name, contents)
        and not is_finished
        and ((old @doubt) is not some(doubt) or end < doubt.settled_at) {
      has_no_long_blank(contents, max(old @passed, header_size), @passed)
    }
  }

  @review_doubt(file, end, position, is_finished)
  if @has_been_cleared(file) { self = Blanks() }
  if @doubt is none and @passed < end { @pass_or_doubt(file, end, position) }
  min(@passed, end)
}

// Lets a stretch through once its blank has proved to be a silence.
fn Blanks.review_doubt(edit self, file: io.File, end: Size, position: Size, is_finished: Bool) {
  edit doubt = @doubt else return

  // A blank that has been filled in settles nothing, since that recorder writes out of order.
  has_gone_on = end >= doubt.settled_at and is_blank(file, doubt.blank, suspicious_zeros)
  is_solid = not has_holes(file, position)
  doubt.lead += if is_solid { 1 } else { -1 }
  if position < doubt.position {
    @doubt = none  // The writer has gone back, and may record all of it in order.
  } else if is_solid and (is_finished or (has_gone_on and doubt.lead >= min_lead)) {
    self = Blanks { passed: doubt.end }
  }
}

// What has passed ended in a byte that isn't zero, until the file was cut short or cleared.
fn Blanks.has_been_cleared(self, file: io.File) -> Bool {
  @passed > 0 and is_blank(file, @passed - 1, 1)
}

// Lets the new bytes before `end` through, unless there's a blank among them.
fn Blanks.pass_or_doubt(edit self, file: io.File, end: Size, position: Size) {
  stride = max(min_stride, (end - @passed) / max_spots)
  match find_blank(file, max(@passed, header_size), end, stride) {
    // A blank may begin a stride before its spot, and there has to be time to fill that too.
    some(blank) => @doubt = Doubt {
      blank,
      end,
      position,
      settled_at: position + max(min_sequel, 4 * stride),
    }
    none => @passed = end
  }
}

// Every run of zeros from `start` to `end` is shorter than 64 KiB, or than a five-hundredth of
// `end`.
spec fn has_no_long_blank(contents: [u8], start: Int, end: Int) -> Bool {
  length = max(64 << 10, end / 500)
  every first in start..=end - length { not is_zero(contents, first, first + length) }
}

fn find_blank(file: io.File, start: Size, end: Size, stride: Size) -> Size? {
  require stride > 0
  claim every contents: List<u8> {
    if succeeds and io.holds(file.name, contents) and result is some(spot) {
      spot < end and is_zero(contents, spot, spot + suspicious_zeros)
    }
  }

  claim every contents: List<u8> {
    if succeeds and io.holds(file.name, contents) and result is none {
      every first in start..=end - stride - suspicious_zeros {
        not is_zero(contents, first, first + stride + suspicious_zeros)
      }
    }
  }

  var spot: Int = start
  while spot + suspicious_zeros <= end {
    invariant every contents: List<u8> {
      if io.holds(file.name, contents) {
        every first in start..=spot - stride {
          not is_zero(contents, first, first + stride + suspicious_zeros)
        }
      }
    }

    if is_blank(file, spot, suspicious_zeros) { return spot }
    spot += stride
  }

  none
}

// Says whether the file takes up too little of the disk to have been written as far as it has. That
// may be beyond `position`, since the recorder has gone on since that was read.
fn has_holes(file: io.File, position: Size) -> Bool {
  // A recorder may skip its header and fill it in last, so a hole of that size doesn't count.
  reach = file_details.metadata_of(file).blocks * 512 + header_size
  reach < position
    or (Size.of(reach) is some(start) and not is_blank(file, start, suspicious_zeros))
}
