// Sends the sign-in and sign-out forms, and reads the plan again whenever it changes.
const problem = document.getElementById("problem");

for (const form of document.forms) {
  form.addEventListener("submit", async (event) => {
    event.preventDefault();
    try {
      const body = new URLSearchParams(new FormData(form));
      const reply = await fetch(form.action, { method: "POST", body });
      if (reply.ok) location.reload();
      else problem.textContent = (await reply.json()).message;
    } catch {
      problem.textContent = "The server can't be reached.";
    }
  });
}

const retryMilliseconds = 3000;

// A dead connection reports no error, and neither does a request that's waiting for a free one. So
// every request has a deadline, and a quiet stream is replaced: a script can't see its pings.
const replyMilliseconds = 30000;
const quietMilliseconds = 60000;

const notLive = "This page has lost touch with the server, and may be out of date. Trying again…";

async function showLatestPlan() {
  const signal = AbortSignal.timeout(replyMilliseconds);
  const reply = await fetch(location.pathname, { cache: "no-store", signal });
  if (reply.status === 401) return location.reload(); // This shows the sign-in form.
  if (!reply.ok) throw new Error(`status ${reply.status}`);
  const page = new DOMParser().parseFromString(await reply.text(), "text/html");
  const [shown, latest] = [document.querySelector("main"), page.querySelector("main")];

  // Replacing a plan with itself would only lose the dispatcher's focus and selection.
  if (shown.outerHTML !== latest.outerHTML) shown.replaceWith(latest);
}

// Reads go one after another, so that a slow reply can't replace a newer one.
let isReading = false;
let hasNews = false;

let events;
let isListening = false;

// There's one timer, so retries can't pile up in an outage.
let timer;

function schedule(step, milliseconds) {
  clearTimeout(timer);
  timer = setTimeout(step, milliseconds);
}

async function refresh() {
  hasNews = true;
  if (isReading) return;
  isReading = true;
  while (hasNews) {
    hasNews = false;
    try {
      await showLatestPlan();
      if (isListening) problem.textContent = "";
    } catch {
      startOver();
    }
  }
  isReading = false;
}

function stopWatching() {
  events?.close();
  isListening = false;
  clearTimeout(timer);
}

// A browser doesn't connect again after a refusal, so this does it in every case.
function startOver() {
  stopWatching();
  problem.textContent = notLive;
  schedule(() => {
    refresh();
    watch();
  }, retryMilliseconds);
}

// A browser's tabs share six connections to the server, so a hidden one gives its own up. It misses
// nothing, since each stream begins with an event.
function watch() {
  stopWatching();
  if (document.hidden) return;

  events = new EventSource(`${location.pathname}/events`);
  schedule(startOver, replyMilliseconds);
  events.addEventListener("error", startOver);
  events.addEventListener("changed", () => {
    isListening = true;
    schedule(watch, quietMilliseconds);
    refresh();
  });
}

// Only a plan's page has a main element.
if (document.querySelector("main")) {
  document.addEventListener("visibilitychange", watch);
  watch();
}
