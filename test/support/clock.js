// Runs before the page. Its frames and presses get their times from a clock that the test moves.
{
  let now = 0, waiting = new Map(), requests = 0;
  window.requestAnimationFrame = callback => (waiting.set(++requests, callback), requests);
  window.cancelAnimationFrame = request => waiting.delete(request);
  Object.defineProperty(Event.prototype, "timeStamp", { get: () => now });

  // There's a frame at the end, even if no time passes.
  window.letTimePass = async (ms, frameMs) => {
    const end = now + ms;
    do {
      await scheduler.postTask(() => {});
      now = Math.min(now + frameMs, end);
      const due = [...waiting.values()];
      waiting.clear();
      for (const callback of due) await callback(now);
    } while (now < end);
    await scheduler.postTask(() => {});
  };

  window.appears = async selector => {
    for (let tries = 0; tries < 3000; tries++) {
      const found = document.querySelector(selector);
      if (found) return found;
      await new Promise(done => setTimeout(done, 10));
    }
    throw new Error(`${selector} never appeared`);
  };
}
