<task id="cleaning">
  <title>Cleaning your <keyword keyref="product"/></title>
  <taskbody>
    <prereq><note conkeyref="warnings/cleaning"/></prereq>
    <steps><step conref="steps.dita#steps/unplug" conrefend="steps.dita#steps/wipe"/></steps>
  </taskbody>
</task>
