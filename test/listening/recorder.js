// Runs on the audio thread, and sends every block to the tap, so a busy page loses none of them.
registerProcessor("recorder", class extends AudioWorkletProcessor {
  process([[block = new Float32Array(128)]]) {
    this.port.postMessage(block);
    return true;
  }
});
