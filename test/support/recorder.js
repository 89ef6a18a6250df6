// Runs before the page, after clock.js. The page's sound is rendered in step with that clock, and
// recorded in place of being played.
{
  // Web Audio renders 128 samples at a time, which at this rate is 10 ms.
  const rate = 12800, longestSeconds = 160;
  let context, recording, steps = 0;
  const { resume, suspend } = OfflineAudioContext.prototype;

  window.AudioContext = class extends OfflineAudioContext {
    constructor() {
      super(1, longestSeconds * rate, rate);
      context = this;
      this.isReady = suspend.call(this, 0);
      recording = this.startRendering();
    }
    get state() { return "running"; }
  };

  const letFramesPass = letTimePass;
  window.letTimePass = async (ms, frameMs) => {
    await context?.isReady;
    do {
      const gap = Math.min(ms, frameMs);
      if (context && gap > 0) {
        steps += gap / 10;
        await Promise.all([suspend.call(context, (steps - 0.5) / 100), resume.call(context)]);
      }
      await letFramesPass(gap, gap);
      ms -= gap;
    } while (ms > 0);
  };

  // Ends the recording, and gives its loudest sample in each 10 ms since the first ride began.
  window.loudness = async () => {
    await resume.call(context);
    const samples = (await recording).getChannelData(0).map(Math.abs);
    return Array.from({ length: steps }, (_, i) => Math.max(...samples.subarray(128 * i, 128 * i + 128)));
  };
}
