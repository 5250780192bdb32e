// What gets XORed with what, before there are any buffers or steps.

pub data Circuit {
  inputs: Size,
  outputs: List<List<Size>>,  // The inputs to XOR for each output, apart from what it reuses.
  reuses: List<Reuse>,        // These come last, and in this order.
}

// An output is completed by XORing in another one that's already finished.
pub data Reuse { output: Size, finished: Size }
