// Runs before the page does, and puts a recorder between the page and its speaker.
window.tap = { rate: 0, blocks: [] };

window.AudioContext = class extends AudioContext {
  #wire = new GainNode(this);

  constructor(...options) {
    super(...options);
    tap.context = this;
    tap.rate = this.sampleRate;
    this.#wire.connect(super.destination);
    this.audioWorklet.addModule("/recorder.js").then(() => {
      const recorder = new AudioWorkletNode(this, "recorder");
      recorder.port.onmessage = ({ data }) => tap.blocks.push(data);
      this.#wire.connect(recorder).connect(super.destination);
    });
  }

  get destination() {
    return this.#wire;
  }
};
