import ../life/genes { Genes, Gift }

pub view GeneChart(genes: Genes) {
  <span class="genes" style.--hue={genes.hue}>
    <Gene name="Speed" gift={genes.speed}/>
    <Gene name="Thrift" gift={genes.thrift}/>
    <Gene name="Calm" gift={genes.calm}/>
  </span>
}

view Gene(name: Str, gift: Gift) {
  <span class="gene">
    "{name} "
    <span class="pips" role="img" aria-label="{gift} of 3">
      {"●".repeat(gift) + "○".repeat(3 - gift)}
    </span>
  </span>
}
