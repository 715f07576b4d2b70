// Collects what the old C code prints, for both glues.
//
// That code never checks a write, and glibc's open_memstream drops what it has no memory for
// without setting the stream's error. So this stream stops the call instead.
#include <stdio.h>
#include <stdlib.h>
#include <string.h>

typedef struct {
  FILE *stream;
  char *data;
  size_t size, capacity;
} Capture;

static ssize_t capture_write(void *cookie, const char *data, size_t size) {
  Capture *capture = cookie;
  if (size > capture->capacity - capture->size) {
    capture->capacity += capture->capacity / 2 + size;
    capture->data = realloc(capture->data, capture->capacity);
    if (!capture->data) {
      fputs("out of memory for the printed text\n", stderr);
      abort();
    }
  }

  memcpy(capture->data + capture->size, data, size);
  capture->size += size;
  return (ssize_t)size;
}

static FILE *begin_capture(Capture *capture) {
  cookie_io_functions_t functions = {.write = capture_write};
  *capture = (Capture){.stream = fopencookie(capture, "w", functions)};
  if (!capture->stream) abort();
  return capture->stream;
}

static Text end_capture(Capture *capture) {
  if (ferror(capture->stream) || fclose(capture->stream) != 0) abort();
  Text text = stet_text(capture->data ? capture->data : "", capture->size);
  free(capture->data);
  return text;
}
