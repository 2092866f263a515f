// A kettle's map that a keydef names, and the refusal when the blender would get its name.
import /src/manuals { linktext_key }

pub const kettle_key = "<keydef keys='k' href='kettle.ditamap'/>"
pub const use_kettle = "<mapref keyref='k' keyscope='kettle'/>"
pub const kettle_name = linktext_key("product", "Kettle")
pub const blender_name = linktext_key("product", "Blender")

pub fn refusal(scope: Str = "the scope blender") -> Text {
  "t.dita:1: error: <ph keyref='product'>: {scope} would get another map's kettle.ditamap:1 <keydef keys='product'>. "
    + "Move the keydef that names that map into its own scope, or use the map only by href"
}
