// Generated definitions whose keywords are of any kind, and are written out or borrowed.
import /src/manuals { show, topic }

type Kind = keyword | term | indexterm

table Word         | tag: Str           | class: Str        | kind: Kind {
  keyword          | "keyword"          | ""                | :keyword
  command          | "cmdname"          | ""                | :keyword
  unknown          | "partno"           | ""                | :keyword
  keyword_by_class | "partno"           | "topic/keyword"   | :keyword
  phrase_by_class  | "partno"           | "topic/ph"        | :keyword
  term             | "term"             | ""                | :term
  abbreviation     | "abbreviated-form" | ""                | :term
  term_by_class    | "jargon"           | "topic/term"      | :term
  term_as_keyword  | "keyword"          | "topic/term"      | :term
  indexterm        | "indexterm"        | ""                | :indexterm
  index_by_class   | "entry-word"       | "topic/indexterm" | :indexterm
}

type Words = List<(Word, Bool)> where it.size <= 4

test "a key's text is its first keyword of any kind, or else its first term, and only then a title" (
  words: Words,
  has_topic: Bool,
) {
  var written = "", lent = ""
  for at, (word, is_borrowed) in words {
    class = if word.class.is_empty() { "" } else { " class='- {word.class} own/{word.tag} '" }
    element = "<{word.tag} id='w{at}'{class}>word {at}</{word.tag}>"

    // A borrower that's named keyword is one, unless its own class says otherwise.
    own_class: Text = if word == :term_as_keyword { copy class } else { "" }
    borrower = "<{word.tag} conref='c.dita#c/w{at}'{own_class}/>"
    written.add(if is_borrowed { borrower } else { copy element })
    lent.add(element)
  }

  href = if has_topic { " href='c.dita'" } else { "" }
  key = "<keydef keys='k'{href}><topicmeta><keywords>{written}</keywords></topicmeta></keydef>"
  shown = show(manuals.flatten("{key}<topicref href='a.dita'/>", [
    ("a.dita", topic("<ph keyref='k'/>")),
    ("c.dita", "<topic id='c'><title>Title</title>{lent}</topic>"),
  ]))

  first = words.find_where(each => each.0.kind == :keyword)
    else words.find_where(each => each.0.kind == :term)
  if first is some(at) {
    expect shown == "<ph{href}>word {at}</ph>"
  } else {
    expect shown.contains(if has_topic { ">Title<" } else { "the key has no text" })
  }
}
