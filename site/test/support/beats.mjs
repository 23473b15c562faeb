// The milliseconds between crossings, for each of the player's strips. They're written out here, so
// that a slip in the page can't change the tests too.
export const cherryBeats = [760, 690, 620, 550];
export const rhubarbBeats = [450, 420, 390, 360, 330, 300, 270, 240];
export const peachBeats = [820, 780, 740, 700, 660, 620, 580];

// Each strip creeps up for this long before its first beat.
export const creepTime = 1200;

// How long strips at these beats take to cross a pie, one after another.
export const timeToWeave = (width, beats) => beats.reduce((time, beat) => time + creepTime + width * beat, 0);
