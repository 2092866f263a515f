<?xml version="1.0" encoding="UTF-8"?>
<!DOCTYPE map PUBLIC "-//OASIS//DTD DITA Map//EN" "map.dtd">
<map>
  <title>Kitchen appliances</title>
  <mapref keyscope="kettle" href="kettle.ditamap" product="kettle"/>
  <mapref keyscope="blender" href="blender.ditamap" product="blender"/>
</map>
