// The hopper game's controls, by their slide's number.
export const handle = (slide, name) => `[aria-label="Slide ${slide}'s ${name} handle"]`
export const button = slide => `[aria-label="Flick onto slide ${slide}"] rect`
