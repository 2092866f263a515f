#!/usr/bin/env python3
"""Puts odd markup at each place in a topic. Another parser has to accept whatever is printed."""
import os
import subprocess
from pathlib import Path
from xml.parsers import expat

TOPIC = "<topic id='t'><é a='1'>b&lt;<?c d?><![CDATA[e]]></é></topic>"
ODD = ["<?xml version='1.0'?>", "<?XML?>", "<!--", "]]>", "?>", "&#1;", *"<>&'\"=/ 1×÷\u2028\uffff"]


def is_well_formed(document):
    try:
        expat.ParserCreate().Parse(document, True)
    except expat.ExpatError:
        return False
    return True


Path("root.ditamap").write_text("<map><topicref href='a.dita'/></map>")
for odd in ODD:
    for at in range(len(TOPIC) + 1):
        source = (TOPIC[:at] + odd + TOPIC[at:]).encode()
        Path("a.dita").write_bytes(source)
        result = subprocess.run([os.environ["PROGRAM"], "root.ditamap"], capture_output=True)
        if result.returncode == 0:
            assert is_well_formed(result.stdout), source
        else:
            assert result.returncode == 1 and not is_well_formed(source), source
