<map>
  <keydef keys="product">
    <topicmeta><keywords><keyword>Acme Kettle</keyword></keywords></topicmeta>
  </keydef>
  <keydef keys="warnings" href="warnings.dita#kettle"/>
  <topicref href="cleaning.dita"/>
</map>
