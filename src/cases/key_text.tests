// The owner's cases for a key's text and a topic's title.
import server/scenarios
import /src/main { check_case }
import /src/manuals { whole_topic }

test "an empty link takes its topic's title, markup included" with scenarios {
  check_case(
    "root.ditamap",
    [
      (
        "root.ditamap",
        "<map><keydef keys='cleaning' href='care/cleaning.dita'/><topicref href='t.dita'/>"
          + "</map>",
      ),
      (
        "t.dita",
        "<topic id='t'><title>T</title><body><p>See <xref keyref='cleaning'/>.</p></body>"
          + "<related-links><link keyref='cleaning'/></related-links></topic>",
      ),
      (
        "care/cleaning.dita",
        "<topic id='c'><title>Cleaning the <b>jug</b> &amp; lid</title><body><p>Rinse it.</p>"
          + "</body></topic>",
      ),
    ],
    output: "<map><keydef keys='cleaning' href='care/cleaning.dita'/><topicref href='t.dita'>"
      + "<topic id='t'><title>T</title><body><p>See <xref href='care/cleaning.dita'>"
      + "Cleaning the <b>jug</b> &amp; lid</xref>.</p></body><related-links>"
      + "<link href='care/cleaning.dita'><linktext>Cleaning the <b>jug</b> &amp; lid"
      + "</linktext></link></related-links></topic></topicref></map>",
  )
}

test "a term takes its glossary entry's title, or that of the topic that its address names"
    with scenarios {
  check_case(
    "root.ditamap",
    [
      (
        "root.ditamap",
        "<map><keydef keys='descaler' href='terms.dita'/>"
          + "<keydef keys='scale' href='terms.dita#scale'/>"
          + "<keydef keys='lid' href='parts.dita#lid'/><topicref href='t.dita'/></map>",
      ),
      (
        "t.dita",
        "<topic id='t'><title>T</title><body><p>Use <term keyref='descaler'/> on "
          + "<term keyref='scale'/>. Read <cite keyref='lid'/>.</p></body></topic>",
      ),
      (
        "terms.dita",
        "<dita><glossentry id='descaler'><glossterm>descaler</glossterm><glossdef>An acid."
          + "</glossdef></glossentry><glossentry id='scale'><glossterm>limescale</glossterm>"
          + "</glossentry></dita>",
      ),
      (
        "parts.dita",
        "<topic id='parts'><title>Parts</title><body><p>x</p></body><topic id='lid'><title>"
          + "The lid</title><body><p>y</p></body></topic></topic>",
      ),
    ],
    output: "<map><keydef keys='descaler' href='terms.dita'/>"
      + "<keydef keys='scale' href='terms.dita#scale'/>"
      + "<keydef keys='lid' href='parts.dita#lid'/><topicref href='t.dita'><topic id='t'>"
      + "<title>T</title><body><p>Use <term href='terms.dita'>descaler</term> on "
      + "<term href='terms.dita#scale'>limescale</term>. Read <cite href='parts.dita#lid'>"
      + "The lid</cite>.</p></body></topic></topicref></map>",
  )
}

test "the element's own text comes before a title, and so does its key's" with scenarios {
  check_case(
    "root.ditamap",
    [
      (
        "root.ditamap",
        "<map><keydef keys='cleaning' href='cleaning.dita'/>"
          + "<keydef keys='alias' keyref='cleaning'/><keydef keys='named' href='cleaning.dita'>"
          + "<topicmeta><navtitle>Care</navtitle></topicmeta></keydef>"
          + "<keydef keys='short' keyref='named'/><topicref href='t.dita'/></map>",
      ),
      (
        "t.dita",
        "<topic id='t'><title>T</title><body><p><xref keyref='cleaning'>here</xref>, "
          + "<xref keyref='named'/>, <xref keyref='short'/>, <xref keyref='alias'/></p></body>"
          + "</topic>",
      ),
      ("cleaning.dita", "<topic id='c'><title>Cleaning</title><body><p>x</p></body></topic>"),
    ],
    output: "<map><keydef keys='cleaning' href='cleaning.dita'/>"
      + "<keydef keys='alias' href='cleaning.dita'/><keydef keys='named' href='cleaning.dita'>"
      + "<topicmeta><navtitle>Care</navtitle></topicmeta></keydef>"
      + "<keydef keys='short' href='cleaning.dita'/><topicref href='t.dita'><topic id='t'>"
      + "<title>T</title><body><p><xref href='cleaning.dita'>here</xref>, "
      + "<xref href='cleaning.dita'>Care</xref>, <xref href='cleaning.dita'>Care</xref>, "
      + "<xref href='cleaning.dita'>Cleaning</xref></p></body></topic></topicref></map>",
  )
}

test "a title is filled in for the scope of each element that shows it" with scenarios {
  check_case(
    "root.ditamap",
    [
      (
        "root.ditamap",
        "<map><keydef keys='cleaning' href='cleaning.dita'/><topicgroup keyscope='kettle'>"
          + "<keydef keys='product'><topicmeta><keywords><keyword>Kettle</keyword></keywords>"
          + "</topicmeta></keydef><topicref href='t.dita'/></topicgroup>"
          + "<topicgroup keyscope='blender'><keydef keys='product'><topicmeta><keywords><keyword>"
          + "Blender</keyword></keywords></topicmeta></keydef><topicref href='t.dita'/>"
          + "</topicgroup></map>",
      ),
      (
        "t.dita",
        "<topic id='t'><title>T</title><body><p>See <xref keyref='cleaning'/>.</p></body>"
          + "</topic>",
      ),
      (
        "cleaning.dita",
        "<topic id='c'><title><ph conref='words.dita#w/verb'/> your "
          + "<keyword keyref='product'/></title><body><p>x</p></body></topic>",
      ),
      (
        "words.dita",
        "<topic id='w'><title>Words</title><body><p><ph id='verb'>Cleaning</ph></p></body>"
          + "</topic>",
      ),
    ],
    output: "<map><keydef keys='cleaning' href='cleaning.dita'/><topicgroup keyscope='kettle'>"
      + "<keydef keys='product'><topicmeta><keywords><keyword>Kettle</keyword></keywords>"
      + "</topicmeta></keydef><topicref href='t.dita' resolved-keyscope='kettle'>"
      + "<topic id='t'><title>T</title><body><p>See <xref href='cleaning.dita'><ph>Cleaning"
      + "</ph> your <keyword>Kettle</keyword></xref>.</p></body></topic></topicref>"
      + "</topicgroup><topicgroup keyscope='blender'><keydef keys='product'><topicmeta>"
      + "<keywords><keyword>Blender</keyword></keywords></topicmeta></keydef>"
      + "<topicref href='t.dita' resolved-keyscope='blender'><topic id='t'><title>T</title>"
      + "<body><p>See <xref href='cleaning.dita'><ph>Cleaning</ph> your <keyword>Blender"
      + "</keyword></xref>.</p></body></topic></topicref></topicgroup></map>",
  )
}

test "a title from another product's definition is filled in for that product" with scenarios {
  check_case(
    "root.ditamap",
    [
      (
        "root.ditamap",
        "<map><topicgroup keyscope='kettle'><keydef keys='product'><topicmeta><keywords>"
          + "<keyword>Kettle</keyword></keywords></topicmeta></keydef>"
          + "<keydef keys='cleaning' href='cleaning.dita'/></topicgroup>"
          + "<topicgroup keyscope='blender'><keydef keys='product'><topicmeta><keywords><keyword>"
          + "Blender</keyword></keywords></topicmeta></keydef>"
          + "<keydef keys='cleaning' href='cleaning.dita'/><topicref href='t.dita'/></topicgroup>"
          + "</map>",
      ),
      (
        "t.dita",
        "<topic id='t'><title>T</title><body><p><xref keyref='cleaning'/> or "
          + "<xref keyref='kettle.cleaning'/></p></body></topic>",
      ),
      (
        "cleaning.dita",
        "<topic id='c'><title>Cleaning your <keyword keyref='product'/></title><body><p>x</p>"
          + "</body></topic>",
      ),
    ],
    output: "<map><topicgroup keyscope='kettle'><keydef keys='product'><topicmeta><keywords>"
      + "<keyword>Kettle</keyword></keywords></topicmeta></keydef>"
      + "<keydef keys='cleaning' href='cleaning.dita'/></topicgroup>"
      + "<topicgroup keyscope='blender'><keydef keys='product'><topicmeta><keywords><keyword>"
      + "Blender</keyword></keywords></topicmeta></keydef>"
      + "<keydef keys='cleaning' href='cleaning.dita'/>"
      + "<topicref href='t.dita' resolved-keyscope='blender'><topic id='t'><title>T</title>"
      + "<body><p><xref href='cleaning.dita' resolved-keyscope='blender'>Cleaning your "
      + "<keyword>Blender</keyword></xref> or "
      + "<xref href='cleaning.dita' resolved-keyscope='kettle'>Cleaning your <keyword>Kettle"
      + "</keyword></xref></p></body></topic></topicref></topicgroup></map>",
  )
}

test "a link inside a topic, a link by href and an image take no title" with scenarios {
  check_case(
    "root.ditamap",
    [
      (
        "root.ditamap",
        "<map><keydef keys='cleaning' href='cleaning.dita'/>"
          + "<keydef keys='jug' href='cleaning.dita#c/jug'/><topicref href='t.dita'/></map>",
      ),
      (
        "t.dita",
        "<topic id='t'><title>T</title><body><p><xref keyref='cleaning/jug'/>"
          + "<xref keyref='jug'/><xref href='cleaning.dita'/><image keyref='cleaning'/>"
          + "<ph keyref='cleaning'/></p></body></topic>",
      ),
      (
        "cleaning.dita",
        "<topic id='c'><title>Cleaning</title><body><fig id='jug'><title>The jug</title></fig>"
          + "</body></topic>",
      ),
    ],
    output: "<map><keydef keys='cleaning' href='cleaning.dita'/>"
      + "<keydef keys='jug' href='cleaning.dita#c/jug'/><topicref href='t.dita'><topic id='t'>"
      + "<title>T</title><body><p><xref href='cleaning.dita#c/jug'/>"
      + "<xref href='cleaning.dita#c/jug'/><xref href='cleaning.dita'/>"
      + "<image href='cleaning.dita'/><ph href='cleaning.dita'>Cleaning</ph></p></body>"
      + "</topic></topicref></map>",
  )
}

test "a link to a missing topic stays empty, and warns" with scenarios {
  check_case(
    "root.ditamap",
    [
      ("root.ditamap", "<map><keydef keys='old' href='gone.dita'/><topicref href='t.dita'/></map>"),
      (
        "t.dita",
        "<topic id='t'><title>T</title><body><p>See <xref keyref='old'/>.</p></body></topic>",
      ),
    ],
    output: "<map><keydef keys='old' href='gone.dita'/><topicref href='t.dita'><topic id='t'>"
      + "<title>T</title><body><p>See <xref href='gone.dita'/>.</p></body></topic></topicref>"
      + "</map>",
    error_has: "gone.dita",
  )
}

test "a command's name in keywords is a key's text, and an index term isn't" with scenarios {
  keys = [
    ("cmd' href='c.dita", "<indexterm>scale</indexterm><cmdname>descale</cmdname>"),
    ("part", "<partno class='+ topic/keyword my-d/partno '>K-12</partno>"),
    (
      "idx' href='c.dita",
      "<entry-word class='+ topic/indexterm my-d/entry-word '>scale</entry-word>",
    ),
  ].map(((start, words)) => {
    "<keydef keys='{start}'><topicmeta><keywords>{words}</keywords></topicmeta></keydef>"
  })

  written =
    "<p>Type <cmdname keyref='cmd'/>. Order <keyword keyref='part'/>. See <ph keyref='idx'/>.</p>"
  resolved = "<p>Type <cmdname href='c.dita'>descale</cmdname>. Order <keyword>K-12</keyword>. "
    + "See <ph href='c.dita'>Removing limescale</ph>.</p>"
  check_case(
    "root.ditamap",
    [
      ("root.ditamap", "<map>{keys.join("")}<topicref href='t.dita'/></map>"),
      (
        "c.dita",
        "<topic id='c'><title>Removing limescale</title><body><p>Boil.</p></body></topic>",
      ),
      ("t.dita", whole_topic("t", written)),
    ],
    output: "<map>{keys.join("")}<topicref href='t.dita'>{whole_topic("t", resolved)}</topicref></map>",
  )
}
