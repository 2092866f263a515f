// The owner's cases for pushed content.
import server/scenarios
import /src/main { check_case }

test "a push from a resource-only topic warns, and changes nothing" with scenarios {
  check_case(
    "root.ditamap",
    [
      (
        "root.ditamap",
        "<map><topicref href='t.dita'/>"
          + "<topicref href='p.dita' processing-role='resource-only'/></map>",
      ),
      ("t.dita", "<topic id='t'><title>T</title><body><note id='w'>Old</note></body></topic>"),
      (
        "p.dita",
        "<topic id='p'><title>T</title><body>"
          + "<note conaction='pushreplace' conref='t.dita#t/w'>New</note></body></topic>",
      ),
    ],
    output: "<map><topicref href='t.dita'><topic id='t'><title>T</title><body><note id='w'>Old"
      + "</note></body></topic></topicref>"
      + "<topicref href='p.dita' processing-role='resource-only'/></map>",
    error_has: "conaction",
  )
}
