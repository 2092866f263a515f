test "an address is respelled for the root map's folder" {
  expect rebase("../img/a.png", "topics/t.dita") == "img/a.png"
  expect rebase("../../x.dita#t/p", "topics/t.dita") == "../x.dita#t/p"
  expect rebase("./b.html?to=../c", "../t.dita") == "../b.html?to=../c"
  expect rebase("#t/p", "topics/t.dita") == "topics/t.dita#t/p"
  expect rebase("../", "topics/t.dita") == "./"
}

test "an address that doesn't depend on its file is left alone" {
  address = each("https://example.com/a/../b", "mailto:a@b", "//host/a", "/a.dita", "#./p", "#.")
  expect rebase(address, "topics/t.dita") == address
}

test "a file has one path, however its address is spelled" {
  address = each("a b.dita", "a%20b.dita#t", "x/.././a b.dita", "../doc//a b.dita", "/doc/a b.dita")
  expect file_path(address, "/doc") == "/doc/a b.dita"
  expect file_path("../../100%.dita", "/doc") == "/100%.dita"
}

test "an extension belongs to the last name" {
  expect extension("v1.2/a.DITAMAP#b.c") == "ditamap"
  expect extension("v1.2/a") is none
}

table Name | text: Str {
  plain    | "a"
  other    | "b"
  odd      | "c:d #%20?é"
}

test "a file's address leads back to it" (file: List<Name>, folder: List<Name>) {
  path = "/" + (file.map(name => name.text) + ["t.dita"]).join("/")
  start = "/" + folder.map(name => name.text).join("/")
  address = address_of(path, start)
  expect file_path(address, start) == path and not is_remote(address)
}
