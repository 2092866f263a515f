// The files that several of the owner's cases share.
import /src/manuals { blender_ditaval, kettle_ditaval, whole_topic }

// Each product's map has its own warning, which its chapter borrows.
const product_files: List<(Text, Text)> = [
  ("kettle.ditamap", "<map><keydef keys='warn' href='kw.dita'/><topicref href='t.dita'/></map>"),
  ("blender.ditamap", "<map><keydef keys='warn' href='bw.dita'/><topicref href='t.dita'/></map>"),
  ("kw.dita", whole_topic("t", "<note id='w'>HOT KETTLE</note>")),
  ("bw.dita", whole_topic("t", "<note id='w'>SHARP BLENDER</note>")),
  ("t.dita", whole_topic("t", "<note conkeyref='warn/w'/>")),
  ("blender.ditaval", blender_ditaval),
  ("kettle.ditaval", kettle_ditaval),
]

pub fn with_product_files(files: [(Text, Text)]) -> List<(Text, Text)> { product_files + files }
