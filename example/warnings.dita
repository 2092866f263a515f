<dita>
  <topic id="kettle">
    <title>Kettle warnings</title>
    <body><note id="cleaning" type="warning">Let the water cool first.</note></body>
  </topic>
  <topic id="blender">
    <title>Blender warnings</title>
    <body><note id="cleaning" type="danger">The blades are sharp.</note></body>
  </topic>
</dita>
