<map>
  <keydef keys="product">
    <topicmeta><keywords><keyword>Acme Blender</keyword></keywords></topicmeta>
  </keydef>
  <keydef keys="warnings" href="warnings.dita#blender"/>
  <topicref href="cleaning.dita"/>
</map>
