// What a reader should know before trusting the figures.

pub view Notes() {
  <section class="notes" aria-label="How to read this page">
    <div>
      <h2>"Scores and the bar"</h2>
      <p>
        "Each part is scored out of 100, and a weighted score on or above the bar passes. A notch on "
        "a slider or a pass rate marks today's scheme. You can drag the bar across the charts."
      </p>
    </div>
    <div>
      <h2>"Unknown isn't wrong"</h2>
      <p>
        "Many candidates are never heard of again, more so if they were turned away. They count "
        "toward pass rates, but never as right or wrong, so the mistakes here are only the known ones."
      </p>
    </div>
    <div>
      <h2>"Why there's a seal"</h2>
      <p>
        "Tune for long enough and you fit the luck in the open records. The sealed ones show what's "
        "left without it, and suggestions never use them. Every extra look wears the seal thinner."
      </p>
    </div>
  </section>
}
