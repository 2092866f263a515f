// The owner's cases for borrowed content.
import server/scenarios
import /src/main { check_case }

test "a cycle through three files and a key is refused" with scenarios {
  check_case(
    "root.ditamap",
    [
      ("root.ditamap", "<map><keydef keys='start' href='a.dita'/><topicref href='a.dita'/></map>"),
      (
        "a.dita",
        "<topic id='a'><title>T</title><body><div id='one'><div conref='b.dita#b/two'/></div>"
          + "</body></topic>",
      ),
      (
        "b.dita",
        "<topic id='b'><title>T</title><body><div id='two'><div conref='c.dita#c/three'/>"
          + "</div></body></topic>",
      ),
      (
        "c.dita",
        "<topic id='c'><title>T</title><body><div id='three'><div conkeyref='start/one'/>"
          + "</div></body></topic>",
      ),
    ],
    exit_code: 1,
    error_has: "c.dita",
  )
}

test "a note may be borrowed many times, and its picture's address is respelled" with scenarios {
  check_case(
    "root.ditamap",
    [
      ("root.ditamap", "<map><topicref href='topics/t.dita'/></map>"),
      (
        "topics/t.dita",
        "<topic id='t'><title>T</title><body>"
          + "<note conref='../shared/w.dita#w/hot' type='-dita-use-conref-target'/>"
          + "<div conref='../shared/w.dita#w/twice'/></body></topic>",
      ),
      (
        "shared/w.dita",
        "<topic id='w'><title>T</title><body><note id='hot' type='danger'>"
          + "<image href='img/hot.png'/></note><div id='twice'><note conref='#w/hot'/>"
          + "<note conref='#w/hot' type='tip'/></div></body></topic>",
      ),
    ],
    output: "<map><topicref href='topics/t.dita'><topic id='t'><title>T</title><body>"
      + "<note type='danger'><image href='shared/img/hot.png'/></note><div>"
      + "<note type='danger'><image href='shared/img/hot.png'/></note><note type='tip'>"
      + "<image href='shared/img/hot.png'/></note></div></body></topic></topicref></map>",
  )
}
