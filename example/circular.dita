<topic id="t">
  <title>Safety</title>
  <body>
    <div id="heat">
      <div conref="#t/power"/>
    </div>
    <div id="power">
      <div conkeyref="safety/heat"/>
    </div>
  </body>
</topic>
