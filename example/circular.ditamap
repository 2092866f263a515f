<map>
  <keydef keys="safety" href="circular.dita"/>
  <topicref href="circular.dita"/>
</map>
