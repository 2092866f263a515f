// A manual that says something different under each filter.
import /src/manuals { show, topic, use_a }
import /src/resolver { Outcome }

// Unfiltered, a.dita says KBkb, and it borrows the second half.
pub fn with_usual_files(map: Str, files: [(Text, Text)] = [], filters: [Str] = []) -> Outcome {
  a = topic("<ph product='kettle'>K</ph><ph product='blender'>B</ph><p conref='w.dita#t/p'/>")
  w = topic("<p id='p'><ph product='kettle'>k</ph><ph product='blender'>b</ph></p>")
  submap = "<map><part id='all'>{use_a}</part></map>"
  usual: List<(Text, Text)> = [("a.dita", a), ("w.dita", w), ("s.ditamap", submap)]
  manuals.flatten(map, usual + files, filters)
}

// Returns the messages, and then the text of each topic.
pub fn texts(map: Str, files: [(Text, Text)] = [], filters: [Str] = []) -> Text {
  manuals.without_tags(show(with_usual_files(map, files, filters)))
}
