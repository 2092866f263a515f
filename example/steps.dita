<task id="steps">
  <title>Shared steps</title>
  <taskbody>
    <steps>
      <step id="unplug"><cmd>Unplug the <keyword keyref="product"/>.</cmd></step>
      <step id="wipe"><cmd>Wipe it &amp; let it dry.</cmd></step>
    </steps>
  </taskbody>
</task>
