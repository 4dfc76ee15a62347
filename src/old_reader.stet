// The Python module in legacy/, which reader.stet replaces. old_reader.py answers the port.
import glue
import ./reader { Malformed }
import ./sheet { Sheet }

pub port OldReader {
  read(text: Str) readonly -> Sheet fails Malformed | glue.LibraryError

  // Only the tests call this, to write out the families that they invent.
  write(sheet: Sheet) readonly -> Text fails glue.LibraryError
}
