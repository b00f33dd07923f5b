// Laws that take several calls. Each function here makes the real calls, and claims that the law
// held. Users can't import this file.
import ./layout { ExtentCount }
import ./ranges { Part }

// A notice's ranges read back as they were written.
pub fn ranges_read_back(parts: [Part], extent_count: ExtentCount) -> Bool {
  proved require ranges.ascend(parts), parts.size <= ranges.max_ranges
  proved require every part in parts { part.extent < extent_count and part.units != 0 }
  claim succeeds and result

  var body = List<u8>(), found = List<Part>()
  ranges.write(parts, edit body)
  ranges.read(body, extent_count, edit found)
  proof ranges.same_units(found, parts)
  found == parts
}
