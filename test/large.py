#!/usr/bin/env python3
"""Runs the built program on a large manual and on the deepest nesting that it accepts."""
import os
import subprocess
import xml.etree.ElementTree as ElementTree
from pathlib import Path


def write_topic(name, body):
    Path(name).write_text(f"<topic id='t'><title>T</title><body>{body}</body></topic>")


def flatten(map_content, timeout=120):
    Path("root.ditamap").write_text(f"<map>{map_content}</map>")
    command = [os.environ["PROGRAM"], "root.ditamap"]
    return subprocess.run(command, capture_output=True, text=True, timeout=timeout)


def check_large_manual(products=10, topics=1000, notes=10):
    for topic in range(topics):
        write_topic(f"{topic}.dita", "".join(f"<note conkeyref='w/n{n}'/>" for n in range(notes)))
    references = "".join(f"<topicref href='{topic}.dita'/>" for topic in range(topics))
    Path("shared.ditamap").write_text(f"<map>{references}</map>")

    parts = ""
    for product in range(products):
        warnings = (f"<note id='n{n}'>{product}.{n} <ph keyref='name'/></note>" for n in range(notes))
        write_topic(f"w{product}.dita", "".join(warnings))
        parts += f"""<part keyscope='p{product}'><mapref href='shared.ditamap'/>
          <keydef keys='w' href='w{product}.dita'/>
          <keydef keys='name'><topicmeta><linktext>P{product}</linktext></topicmeta></keydef></part>"""

    result = flatten(parts)
    assert (result.returncode, result.stderr) == (0, ""), result.stderr
    chapters = list(ElementTree.fromstring(result.stdout.encode()))
    assert len(chapters) == products
    for product, chapter in enumerate(chapters):
        texts = ["".join(note.itertext()) for note in chapter.iter("note")]
        assert texts == [f"{product}.{n} P{product}" for n in range(notes)] * topics


def check_wide_library(count=40_000):
    """Borrowing from a long list mustn't take time for all that follows. This needs under a second."""
    write_topic("list.dita", "".join(f"<p id='a{n}'>{n}</p>\n<p id='b{n}'/>\n" for n in range(count)))
    for reference in [
        "conref='list.dita#t/a{n}' conrefend='list.dita#t/b{n}'",
        "conkeyref='list/a{n}' conrefend='list.dita#t/b{n}'",
        "conref='list.dita#t/a{n}'",
        "conkeyref='list/a{n}'",
    ]:
        write_topic("a.dita", "".join(f"<p {reference.format(n=n)}/>\n" for n in range(count)))
        result = flatten("<keydef keys='list' href='list.dita'/><topicref href='a.dita'/>", timeout=30)
        body = ElementTree.fromstring(result.stdout.encode()).find(".//body")
        assert "".join(body.itertext()).split() == [str(n) for n in range(count)]


def check_many_guests(count=30_000):
    """Looking for a chapter's own definition mustn't take time for all the others. This needs a second."""
    keys = "".join(f"<keydef keys='k{n}' href='{n}.pdf'/>" for n in range(count))
    Path("kettle.ditamap").write_text(f"<map>{keys}</map>")
    Path("blender.ditamap").write_text("<map><keydef keys='k7' href='own.pdf'/><topicref href='a.dita'/></map>")
    write_topic("a.dita", "".join(f"<xref keyref='k{n}'/>" for n in range(count)))
    kettle = "<keydef keys='m' href='kettle.ditamap'/><mapref keyref='m' keyscope='kettle'/>"
    result = flatten(f"{kettle}<mapref href='blender.ditamap'/>", timeout=30)
    [error] = result.stderr.splitlines()
    assert result.returncode == 1 and '<xref keyref="k7">' in error, error


def write_filter(product):
    """Writes a filter that keeps only one product, and returns a ditavalref for it."""
    props = f"<prop att='product' action='exclude'/><prop att='product' val='{product}' action='include'/>"
    Path(f"{product}.ditaval").write_text(f"<val>{props}</val>")
    return f"<ditavalref href='{product}.ditaval'/>"


def check_filtered_branches(products=10, topics=1000, notes=10):
    """The products share every file, and only their filters tell them apart."""
    names = [f"p{product}" for product in range(products)]
    for topic in range(topics):
        write_topic(f"{topic}.dita", "".join(f"<note conkeyref='w/n{n}'/>" for n in range(notes)))
    note = "<note id='n{n}' product='{name}'>{name}.{n} <ph keyref='name'/></note>"
    write_topic("w.dita", "".join(note.format(n=n, name=name) for name in names for n in range(notes)))
    texts = "".join(f"<linktext product='{name}'>{name}</linktext>" for name in names)
    keys = f"<keydef keys='w' href='w.dita'/><keydef keys='name'><topicmeta>{texts}</topicmeta></keydef>"
    references = "".join(f"<topicref href='{topic}.dita'/>" for topic in range(topics))

    result = flatten(keys + "".join(f"<part>{write_filter(name)}{references}</part>" for name in names))
    assert (result.returncode, result.stderr) == (0, ""), result.stderr
    chapters = ElementTree.fromstring(result.stdout.encode()).findall("part")
    assert len(chapters) == products
    for name, chapter in zip(names, chapters):
        found = ["".join(note.itertext()) for note in chapter.iter("note")]
        assert found == [f"{name}.{n} {name}" for n in range(notes)] * topics


def check_filtered_ranges(count=40_000):
    """Looking for a kept end of a range mustn't take time for all that follows. This needs a second."""
    pairs = (f"<p id='a{n}'>{n}</p>\n<p id='b{n}' product='kettle'>hot</p>\n" for n in range(count))
    write_topic("list.dita", "".join(pairs))
    for start in ["conref='list.dita#t", "conkeyref='list"]:
        write_topic("a.dita", "".join(f"<p {start}/a{n}' conrefend='list.dita#t/b{n}'/>" for n in range(count)))
        content = "<keydef keys='list' href='list.dita'/><topicref href='a.dita'/>"
        result = flatten(write_filter("blender") + content, timeout=30)
        body = ElementTree.fromstring(result.stdout.encode()).find(".//body")
        assert "".join(body.itertext()).split() == [str(n) for n in range(count)]


def check_common_map(products, count):
    """Each product includes one map of keys. All but the first have to find their own copy of each key."""
    keys = "".join(f"<keydef keys='k{n}'><topicmeta><linktext>{n}</linktext></topicmeta></keydef>" for n in range(count))
    Path("common.ditamap").write_text(f"<map>{keys}</map>")
    write_topic("a.dita", " ".join(f"<ph keyref='k{n}'/>" for n in range(count)))
    references = [f"<mapref href='common.ditamap' product='p{product}'/>" for product in range(products)]
    chapters = "".join(f"<topicref href='a.dita'>{write_filter(f'p{product}')}</topicref>" for product in range(products))

    result = flatten("".join(references) + chapters, timeout=60)
    assert (result.returncode, result.stderr) == (0, ""), result.stderr
    texts = ["".join(body.itertext()).split() for body in ElementTree.fromstring(result.stdout.encode()).iter("body")]
    assert texts == [[str(n) for n in range(count)]] * products

    one_short = flatten("".join(references[:-1]) + chapters, timeout=60)
    assert one_short.returncode == 1 and one_short.stderr.count("filter excludes") == count


def check_excluded_products(count=10_000, depth=900):
    """Looking through what's excluded mustn't go over a nested reference again for each one around it."""
    Path("kettle.ditamap").write_text("<map><keydef keys='k' href='a.dita'/></map>")
    write_topic("a.dita", "")
    excluded = "".join(f"<mapref href='kettle.ditamap' keyscope='s{n}' product='kettle'/>" for n in range(count))
    chapters = "<topicref keyref='k'>" * depth + "<topicref keyref='k'/>" * count + "</topicref>" * depth
    start = f"{write_filter('blender')}<keydef keys='m' href='kettle.ditamap'/>{excluded}"
    result = flatten(start + chapters, timeout=30)
    assert (result.returncode, result.stderr) == (0, ""), result.stderr

    refused = flatten(f"{start}<part keyscope='blender'>{chapters}</part>", timeout=30)
    [error] = refused.stderr.splitlines()
    assert refused.returncode == 1 and "the scope blender would get" in error, error


def check_cut_titles(count=40_000):
    """Each link to the other product's chapter is resolved once more. This needs a second."""
    Path("c.dita").write_text("<topic id='c'><title>Care<ph product='kettle'> of the kettle</ph></title></topic>")
    write_topic("a.dita", "<xref keyref='kettle.c'/>\n" * count)
    kettle = "<topicref keyscope='kettle' keys='c' href='c.dita'/>"
    result = flatten(f"{kettle}<topicref href='a.dita'>{write_filter('blender')}</topicref>", timeout=30)
    assert result.returncode == 0 and result.stdout.count(">Care</xref>") == count
    assert result.stderr.count("a filter leaves out some of the text") == count


def check_glossary(count=40_000):
    """Finding one entry's title mustn't take time for all the others. This needs a second."""
    entries = "".join(f"<glossentry id='g{n}'><glossterm>{n}</glossterm></glossentry>" for n in range(count))
    keys = "".join(f"<keydef keys='g{n}' href='terms.dita#g{n}'/>" for n in range(count))
    write_topic("a.dita", "".join(f"<term keyref='g{n}'/> <xref keyref='all'/> " for n in range(count)))
    for glossary, title in [
        (f"<dita>{entries}</dita>", "0"),
        (f"<glossgroup><title>All</title>{entries}</glossgroup>", "All"),
    ]:
        Path("terms.dita").write_text(glossary)
        result = flatten(f"<keydef keys='all' href='terms.dita'/>{keys}<topicref href='a.dita'/>", timeout=30)
        assert (result.returncode, result.stderr) == (0, ""), result.stderr
        body = ElementTree.fromstring(result.stdout.encode()).find(".//body")
        assert "".join(body.itertext()).split() == [word for n in range(count) for word in (str(n), title)]


def flatten_titles(length, end):
    """Each title shows the next one."""
    titles = [f"<ph keyref='k{n + 1}'/>" for n in range(length)] + [end]
    topics = "".join(f"<topic id='t{n}'><title>{title}</title></topic>" for n, title in enumerate(titles))
    Path("titles.dita").write_text(f"<dita>{topics}</dita>")
    write_topic("a.dita", "<xref keyref='k0'/>")
    keys = "".join(f"<keydef keys='k{n}' href='titles.dita#t{n}'/>" for n in range(length + 1))
    return flatten(f"{keys}<topicref href='a.dita'/>")


def check_deep_titles():
    deep = flatten_titles(990, "<b>" * 990 + "end" + "</b>" * 990)
    assert deep.returncode == 0 and "<b>end</b>" in deep.stdout, deep.stderr

    ring = flatten_titles(990, "<ph keyref='k0'/>")
    assert ring.returncode == 1 and ring.stderr.count(" leads to ") == 991

    too_deep = flatten_titles(5000, "end")
    assert too_deep.returncode == 1 and "more than 2000 levels deep" in too_deep.stderr


def flatten_chain(length, end, ditavalref=""):
    write_topic("a.dita", "<div conref='chain.dita#t/d0'/>")
    links = "\n".join(f"<div id='d{n}' conref='#t/d{n + 1}'/>" for n in range(length))
    write_topic("chain.dita", f"{links}\n<div id='d{length}'>{end}</div>")
    return flatten(f"{ditavalref}<topicref href='a.dita'/>")


def check_deep_nesting():
    for ditavalref in ["", write_filter("blender")]:
        deep = flatten_chain(1990, "<b>" * 990 + "end" + "</b>" * 990, ditavalref)
        assert deep.returncode == 0 and "<b>end</b>" in deep.stdout, deep.stderr

    ring = flatten_chain(1990, "<div conref='#t/d0'/>")
    assert ring.returncode == 1 and ring.stderr.count(" leads to ") == 1991

    too_deep = flatten_chain(5000, "end")
    assert too_deep.returncode == 1 and "more than 2000 levels deep" in too_deep.stderr


def check_wide_ring(length=1500):
    """The ring is too long to be followed to its end, and the paths into it double at each link."""
    write_topic("a.dita", "<div conref='ring.dita#t/d0'/>")
    links = (f"<div conref='#t/d{(n + 1) % length}'/>" * 2 for n in range(length))
    write_topic("ring.dita", "".join(f"<div id='d{n}'>{two}</div>" for n, two in enumerate(links)))
    result = flatten("<topicref href='a.dita'/>")
    assert result.returncode == 1 and "more than 2000 levels deep" in result.stderr


check_large_manual()
check_wide_library()
check_many_guests()
check_filtered_branches()
check_filtered_ranges()
check_common_map(products=2, count=30_000)
check_common_map(products=300, count=100)
check_excluded_products()
check_cut_titles()
check_glossary()
check_deep_titles()
check_deep_nesting()
check_wide_ring()
