// Runs in the page that legible.sh makes, and writes a line for each fault that it sees.

const zoom = 2;  // pixels to each of the page's units
const [width, height] = [1200 * zoom, 1697 * zoom];
const isInk = (light) => light < 110;
const isPale = (light) => light > 150;

// Returns the lightness of each pixel, from 0 to 255. Its `colors` has them in full.
function develop(image) {
  const canvas = new OffscreenCanvas(width, height).getContext("2d", { willReadFrequently: true });
  canvas.fillStyle = "white";
  canvas.fillRect(0, 0, width, height);
  canvas.drawImage(image, 0, 0, width, height);
  const rgba = canvas.getImageData(0, 0, width, height).data;
  const light = new Uint8Array(width * height);
  for (let i = 0; i < light.length; i++) {
    light[i] = 0.3 * rgba[4 * i] + 0.59 * rgba[4 * i + 1] + 0.11 * rgba[4 * i + 2];
  }
  return Object.assign(light, { colors: new Uint32Array(rgba.buffer) });
}

// Puts the edition's SVG in the document, to find where its elements are.
function withDrawing(edition, look) {
  const request = new XMLHttpRequest();
  request.open("GET", `${edition}.svg`, false);
  request.send();
  const svg = document.body.appendChild(request.responseXML.documentElement);
  svg.style = `position: fixed; left: 0; top: 0; width: ${width}px; height: ${height}px`;
  const seen = look(svg);
  svg.remove();
  return seen;
}

function pixelsIn({ left, top, right, bottom }) {
  const pixels = [];
  for (let y = Math.ceil(top); y < bottom; y++) {
    for (let x = Math.ceil(left); x < right; x++) pixels.push(y * width + x);
  }
  return pixels;
}

const around = (x, y, reach) =>
  pixelsIn({ left: x - reach, top: y - reach, right: x + reach, bottom: y + reach });

const share = (pixels, test) => pixels.filter(test).length / pixels.length;

// Something can be read if it has ink that nothing covers, and that stands out from its ground.
function faultInInk(pixels, page, proof) {
  const ink = pixels.filter((i) => isInk(proof[i]));
  const steps = [-zoom, zoom, -zoom * width, zoom * width];
  const outline = pixels.filter((i) => proof[i] == 255 && steps.some((d) => isInk(proof[i + d])));
  if (ink.length < 10) return "has no ink";
  if (share(ink, (i) => proof[i] - 40 <= page[i] && page[i] <= proof[i] + 10) < 0.95) {
    return "is covered";
  }
  if (share(outline, (i) => isPale(page[i])) < 0.7) return "is lost in the ink around it";
}

function faultInMark(mark, page, proof) {
  const { a: cos, b: sin, e: x, f: y } = mark.getScreenCTM();
  const size = Math.hypot(cos, sin);
  const pixels = around(x, y, 12 * size);

  // An arrow's head is its heavy end. Ink that's farther out than its tip is a hexagon's name.
  if (mark.getAttribute("href") == "#current") {
    const offset = (i) => [(i % width) - x, Math.floor(i / width) - y];
    const isAhead = (i) => offset(i)[0] * cos + offset(i)[1] * sin > 0;
    const ink = pixels.filter((i) => isInk(proof[i]) && Math.hypot(...offset(i)) < 10.5 * size);
    if (share(ink, isAhead) < 0.6) return "has no head in front";
  }
  return faultInInk(pixels, page, proof);
}

function faultInWords(text, page, proof) {
  const box = text.getBoundingClientRect();
  if (box.left < 0 || box.top < 0 || box.right > width || box.bottom > height) {
    return "is off the page";
  }
  if (parseFloat(getComputedStyle(text).fontSize) < 10) return "is too small";
  return faultInInk(pixelsIn(box), page, proof);
}

// The box around a label's ink, whatever the type's own box is.
function letterPixels(label, labelProof) {
  const ink = pixelsIn(label.getBoundingClientRect()).filter((i) => isInk(labelProof[i]));
  const [xs, ys] = [ink.map((i) => i % width), ink.map((i) => Math.floor(i / width))];
  const [left, top] = [Math.min(...xs), Math.min(...ys)];
  return pixelsIn({ left, top, right: Math.max(...xs) + 1, bottom: Math.max(...ys) + 1 });
}

// The centers of the hexagons that have no mark, and have one on at least four sides.
function rocks(marks) {
  const centers = marks.map((mark) => mark.getScreenCTM()).map(({ e, f }) => [e, f]);
  const [first, second] = centers;
  const last = centers.at(-1);
  const spacing = second[0] - first[0];
  const found = [];
  for (let y = first[1], row = 0; y < last[1]; y += (spacing * Math.sqrt(3)) / 2, row++) {
    for (let x = first[0] + ((row % 2) * spacing) / 2; x < last[0]; x += spacing) {
      const hops = centers.map(([u, v]) => Math.round(Math.hypot(u - x, v - y) / spacing));
      if (!hops.includes(0) && hops.filter((n) => n == 1).length >= 4) found.push([x, y]);
    }
  }
  return found;
}

// A point on each side that two hexagons of open water share, away from the line between them.
function sides(marks) {
  const arrows = marks.filter((mark) => mark.getAttribute("href") == "#current");
  const centers = arrows.map((mark) => mark.getScreenCTM()).map(({ e, f }) => [e, f]);
  return centers.flatMap(([x, y]) =>
    centers
      .filter(([u, v]) => Math.round(Math.hypot(u - x, v - y) / zoom) == 34)
      .map(([u, v]) => [(x + u) / 2 + (v - y) / 5, (y + v) / 2 - (u - x) / 5])
      .map(([u, v]) => Math.floor(v) * width + Math.floor(u)),
  );
}

// The middle of the answer's line is pale violet, wherever a mark or a ring isn't printed on it.
function isPlain(answer, page, proof) {
  const pixels = [];
  for (let along = 24; along < answer.getTotalLength() - 20; along++) {
    const { x, y } = answer.getPointAtLength(along).matrixTransform(answer.getScreenCTM());
    pixels.push(Math.floor(y) * width + Math.floor(x));
  }
  const isViolet = (i) => ((page.colors[i] >> 16) & 255) > ((page.colors[i] >> 8) & 255) + 40;
  const bare = pixels.filter((i) => proof[i] == 255);
  return share(bare, isViolet) > 0.97 && share(bare, (i) => isPale(page[i])) > 0.8;
}

// A label's line is dark all the way, until it comes to that label's margin.
function isUnbroken(line, page) {
  for (let along = 0; along < line.getTotalLength() - 2; along += 0.5) {
    const { x, y } = line.getPointAtLength(along).matrixTransform(line.getScreenCTM());
    if (isPale(page[Math.floor(y) * width + Math.floor(x)])) return false;
  }
  return true;
}

// Nothing pale is printed on a solid shape. Its edges are left out, as they're blurred.
function isWhole(shape, page) {
  const back = DOMMatrix.fromMatrix(shape.getScreenCTM()).inverse();
  const isIn = (i) => {
    const local = back.transformPoint({ x: (i % width) + 0.5, y: Math.floor(i / width) + 0.5 });
    return shape.isPointInFill(local) && !shape.isPointInStroke(local);
  };
  const inside = pixelsIn(shape.getBoundingClientRect()).filter((i) =>
    [-1, 1, -width, width].every((d) => isIn(i + d)),
  );
  return share(inside, (i) => isInk(page[i])) > 0.95;
}

// Around its points and letters the rose is bare paper, with no arrow or side showing through.
function isBare(rose, page, proof) {
  const { e: x, f: y } = rose.querySelector("use").getScreenCTM();
  const paper = page.colors[0];
  const isOut = (i) => {
    const away = Math.hypot((i % width) + 0.5 - x, Math.floor(i / width) + 0.5 - y) / zoom;
    return 17 < away && away < 42.5;
  };
  const isBlank = (i) => [0, -1, 1, -width, width].every((d) => proof[i + d] == 255);
  const plate = pixelsIn(rose.getBoundingClientRect()).filter((i) => isOut(i) && isBlank(i));
  return share(plate, (i) => page.colors[i] == paper) == 1;
}

function faults(svg, [page, dotless, proof, labelProof, landProof]) {
  const found = [];
  const marks = [...svg.querySelectorAll("#marks use")];
  for (const mark of [...marks, ...svg.querySelectorAll(".marks use")]) {
    const fault = faultInMark(mark, page, proof);
    const name = `${mark.getAttribute("href")} at ${mark.getAttribute("transform")}`;
    if (fault) found.push(`${name} ${fault}`);
  }
  const words = "#rose text, #references text, svg > g:not(:has(#marks)) text";
  for (const text of svg.querySelectorAll(words)) {
    const fault = faultInWords(text, page, proof);
    if (fault) found.push(`"${text.textContent}" ${fault}`);
  }
  for (const label of svg.querySelectorAll("g:has(> #marks) > text")) {
    const fault = faultInWords(label, page, labelProof);
    if (fault) found.push(`the label "${label.textContent}" ${fault}`);
    if (letterPixels(label, labelProof).some((i) => page[i] < dotless[i] - 20)) {
      found.push(`the label "${label.textContent}" has dots between its letters`);
    }
    if (letterPixels(label, labelProof).some((i) => isInk(labelProof[i]) && isInk(proof[i]))) {
      found.push(`the label "${label.textContent}" touches a mark`);
    }
  }
  for (const line of svg.querySelectorAll("g:has(> #marks) > path, .names > path")) {
    if (!isUnbroken(line, page)) found.push(`the line ${line.getAttribute("d")} is broken`);
  }

  // No dot is on a side. A few sides are under the track, a label or a headland.
  const mesh = sides(marks);
  if (mesh.some((i) => page[i] < dotless[i] - 20)) found.push("the plumes hide the hexagons");
  if (!(share(mesh, (i) => page[i] < 210) > 0.9)) found.push("the hexagons are too faint");

  if (!isBare(svg.querySelector("#rose"), page, proof)) found.push("the rose isn't plain paper");

  const nut = svg.querySelector("#press-time use").getScreenCTM();
  const isBrown = (i) => !isPale(page[i]) && (page.colors[i] & 255) > ((page.colors[i] >> 16) & 255);
  if (share(around(nut.e, nut.f, 12 * zoom), isBrown) < 0.7) found.push("the nut is covered");

  const answer = svg.querySelector("#answer path");
  if (answer && !isPlain(answer, page, proof)) found.push("the answer isn't plain");

  // Only a small diamond is filled.
  const finish = svg.querySelector(".finish:not([fill=none])");
  if (finish && !isWhole(finish, page)) found.push("the diamond is cut");

  for (const head of svg.querySelectorAll(".hop polygon")) {
    if (!isWhole(head, page)) found.push(`the hop to ${head.getAttribute("points")} has no head`);
  }

  // A label's margin can wipe out a rock. Land is darker than the sea, which is lighter than 222.
  for (const [x, y] of rocks(marks)) {
    if (share(around(x, y, 8 * zoom), (i) => page[i] > 222) > 0.5) {
      found.push(`the rock at ${x / zoom} ${Math.round(y / zoom)} looks like sea`);
    }
  }

  // The edge of a letter or a dot can blend to the color of land, but not over a whole patch.
  const inland = landProof.findIndex(
    (shade, i) => shade < 255 && shade == landProof[i + 4 * width],
  );
  if (inland < 0) found.push("there is no land");
  const isFalseLand = (i) => landProof[i] == 255 && page.colors[i] == landProof.colors[inland];
  const chart = pixelsIn(svg.querySelector("#marks").getBoundingClientRect());
  const patch = [0, 1, 2].flatMap((x) => [x, x + width]);
  const spilled = chart.find((i) => patch.every((d) => isFalseLand(i + d)));
  if (spilled) {
    const [x, y] = [spilled % width, Math.floor(spilled / width)];
    found.push(`the sea at ${x / zoom} ${y / zoom} has the color of land`);
  }
  return found;
}

onload = () => {
  const report = [];
  for (const { id, children } of document.querySelectorAll("div")) {
    const pictures = [...children].map(develop);
    const found = withDrawing(id, (svg) => faults(svg, pictures));
    if (found.length == 0) report.push(`edition ${id} is legible`);
    report.push(...found.map((fault) => `edition ${id}: ${fault}`));
  }
  document.body.innerHTML = `<pre>\n\n${report.join("\n")}\n</pre>`;
};
