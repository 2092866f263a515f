import system { FakeDisk }

fn sample_disk() -> FakeDisk {
  var disk = FakeDisk.new()
  disk.files["/doc/m.ditamap"] = "<map id='m'>\n<topicref id='b'/></map>".bytes
  disk.files["/doc/bad.dita"] = "<topic>\n</p>".bytes
  disk.files["/doc/t/a.dita"] = """
    <dita><topic id="a"><body><p id="p"/>
    <p id="p"/><image id="i" href="../logo.png"/></body>
    <faq id="inner"><title/>
    <body><p id="q"/></body></faq></topic></dita>
    """.bytes
  disk
}

with Fs, Disk, FileInfo, FileControl = sample_disk()

fn found(address: Str) -> Text {
  var library = Library("/doc", "/")
  id = library.find(address, none) catch e { return e.reason }
  "{library.location(id)} {library.element(id).name}"
}

test "an address names a file, a topic, or an element of a topic or a map" {
  expect found("t/a.dita") == "doc/t/a.dita:1 dita"
  expect found("t/a.dita#inner") == "doc/t/a.dita:3 faq"
  expect found("t/a.dita#inner/q") == "doc/t/a.dita:4 p"
  expect found("m.ditamap#b") == "doc/m.ditamap:2 topicref"
  expect found("m.ditamap#m") == "doc/m.ditamap:1 map"
}

test "the first of two equal ids wins" { expect found("t/a.dita#a/p") == "doc/t/a.dita:1 p" }

test "an address that leads nowhere says why" {
  expect found("t/a.dita#a/q") == "the <topic> at doc/t/a.dita:1 has no element with the id \"q\""
  expect found("t/a.dita#p") == "doc/t/a.dita has no topic with the id \"p\""
  expect found("gone.dita") == "can't read doc/gone.dita: no such file or folder"
  expect found("bad.dita") == "doc/bad.dita:2: </p> doesn't close the <topic> of line 1"
  expect found("https://example.com/a")
    == "https://example.com/a isn't a path, and no other kind of address is read"
}

test "a file is read once, and its links are respelled" {
  var library = Library("/doc", "/")
  image = library.find("t/a.dita#a/i", none)
  expect library.find("../doc/t/./a.dita#a/i", none) == image
  expect library.element(image).attribute("href") == "logo.png"
}
